# Shared Project Schedule

An HTTP service that merges a team's edits to a project plan, and works out its dates.
