# Notes

## Open questions
SPEC.md is a brief, so these were decided without the owner.

- **What is a job's last day to start?** It's counted back from the due date in working days, Monday
  to Friday: a day for each ink (more for a long job), and a day for cutting. Holidays aren't known.
- **Which jobs are compatible?** Those with the same paper and exactly the same inks, in any order.
  Pieces may be turned, so the paper's grain is ignored.
- **Can a run be unfrozen?** No. Dragging it out of printing/ again, or deleting it, doesn't put its
  jobs back in the plan.
- **What makes a job the same job?** The name of its order folder.

## Rules that must always hold
1. No job is in two runs, so nobody's order is printed twice.
2. Pieces on a sheet never overlap, and never run into its margin.
3. A frozen run is never altered, and an edit to one of its orders gets a warning.
4. No job is held for a better grouping beyond its last day to start.
5. No order is overlooked: it's in a run, or a warning says why it isn't.
6. Every job gets the paper, inks and size that it asked for, and at least its quantity.
