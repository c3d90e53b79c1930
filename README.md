# Closing the Polling Place

A command that reconciles ballot counts with check-in and scanner totals. SPEC.md describes it.
