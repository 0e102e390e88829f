# Notes

## Open questions
- **Is a recorded actual date an "edit" that can be held?** Here it is. A late actual finish that
  breaks a promise waits for the manager like any other edit, as the spec makes no exception.
- **What if a dependency would end after its dependent really started?** Neither may the recorded
  start move, nor may a task start too early, so the edit is refused. The way out is to remove the
  dependency or to correct the date.
- **Does the passing of time move dates?** Here it doesn't: only edits do. A task that should have
  started last week keeps that date until someone edits it.
- **Which days are weekends?** Saturday and Sunday, for every project.

## Rules that must always hold
1. No task starts before every task that it depends on has finished.
2. A holiday or a weekend never counts as a working day.
3. A recorded actual date never moves, unless someone edits that very date.
4. An edit that would break a promised milestone takes effect only when the manager accepts it.
5. Nobody's edit is lost, or overwritten by someone who hadn't seen it.
6. When an edit is held, the edits that share the blame are named, and no bystander is.
7. Only a project's team sees it, and only a task's owner or the manager changes that task.
