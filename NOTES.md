# Notes

## Open questions about the spec
- **What if a read is interrupted?** Printing bytes and moving a bookmark can't be one step. The spec forbids gaps, so the bookmark moves last, and the next read may repeat bytes.
- **What if the job leaves background processes?** As with `job | tee log`, the run lasts until the job has exited and its output has been closed. So an ending always covers all of the output.
- **Is "orphaned" a job that has outlived its keeper?** It's taken to be. Once that job has gone too, the run is called "abandoned", since nobody saw how it ended.

## Rules that must always hold
1. My job keeps running, and its output keeps being saved, when my terminal goes away.
2. A run is never called successful unless its keeper recorded that the job exited with 0, wasn't canceled, and had all of its output saved.
3. Successive reads from a bookmark give me the spooled bytes in order, without gaps, whatever is killed in between.
4. A process that only has my job's old number, or its keeper's, is never taken for either, and is never signaled.
5. No job runs without a receipt, and a new run never overwrites an earlier one.
