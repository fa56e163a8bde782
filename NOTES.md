# Notes

## Open questions about the spec
- **What is "the required margin"?** The spec gives no number. It is 15 points here, which is the
  gap between a name part that's spelled right and one that's misspelled. The leader also needs 50
  points, so that a lone first name isn't linked just because nobody else has it.
- **What does a decision mean once its student is gone?** If a new roster drops the student that an
  officer chose, or gives their roll number to someone else, the decision is kept, and the file
  waits in review. It's never linked to anyone else, and the link comes back if the student does.
- **Which revision is current?** The spec doesn't say whether the word "final" or the time of upload
  counts for more. A later day wins here, and within one day the filename does, since a folder is
  uploaded in no useful order.
- **Who has an account?** The service belongs to one firm. Its admin adds the colleges, the
  recruiters, who see every college, and the officers, who each work for one.

## Rules that must always hold
1. A file is linked automatically only when one student leads every other by the required margin.
2. A file whose roll number contradicts its name is never linked automatically. It goes to review.
3. An officer's decision survives roster updates. Only an officer's next decision changes it.
4. A file never matches a student of another college, and an officer never sees or changes another
   college's roster or files.
5. A recruiter gets one resume for each student who has any: the current one, and never a file
   that's doubtful or rejected.
6. A file, a roster or a decision that the service has acknowledged is never lost.
