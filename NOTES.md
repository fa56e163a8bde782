# Notes

## Rules that must always hold
1. A file is linked automatically only when one student has 50 points and leads every other by 15.
   A guess never supplies that lead.
2. A file whose roll number contradicts its name is never linked automatically, whoever sent it. It goes
   to review.
3. No roster or list of ignored words changes an officer's decision, and no sender overrides it. Only an
   officer's next decision does.
4. Colleges are kept apart. A file never matches a student of another college, and an address or a list
   of ignored words counts only in its own college. An officer never sees or changes another college's
   roster or files, and only a college's own officers see or change its list.
5. A recruiter gets one resume for each student who has any: the current one, and never a file that's
   doubtful or rejected. The recruiters' routes never show an address.
6. A file, a roster, a list of ignored words or a decision that the service has acknowledged is never
   lost. Nor is such a roster or list replaced by one that had wholly arrived before it was sent.
7. A file that an officer gave to one student never passes to a differently named classmate who moves
   into that roll number, unless that classmate is respelled in the same update, which is README.md's
   limit. Nor does it pass to anyone differently named as that student's name moves to another roll
   number. While an address that the link remembers belongs to a student under another roll number, the
   file is linked to that student if they have the chosen name and nobody else has one of those
   addresses, and otherwise it waits.
8. A file that README.md's list marks as not a resume reaches a recruiter only by an officer's decision,
   whoever sent it.
9. Once a file has a sender, that never changes.
10. A file sent from a student's address is never linked automatically to anyone else.
11. With no roll number or sender, a file that spells just one student's whole name is never linked
    automatically to a classmate. A file whose words, as written, are all one student's never goes to a
    classmate by being divided as the roster has a whole name. Nor does that dividing hold it back beside
    the student's own roll number or address.
12. Apart from the names shown and the count of `changed`, a roster with titles gets the answers that it
    would without them.

## Other rules

### Accounts
- The service belongs to one firm, and each officer works for one college.
- The admin and a college's own officers can also use the recruiter's routes. The admin can't use an
  officer's. Removing an account leaves its uploads and decisions, and is also the cure for a
  forgotten password, since the name can then be used again.

### Rosters
- A roster is CSV in UTF-8 with a heading line. It needs a column called roll (or Roll No, USN or
  Reg No) and one called name (or Student Name or Full Name). Others are ignored unless they give
  addresses. One bad line refuses the whole roster, and the reply gives its number.
- Roll numbers are compared without case or punctuation, have to be unique that way, and need a digit.
- A roster has at most 5,000 students and 5 MiB. A roll number has at most 40 bytes, and a name 200
  bytes and 12 parts.
- A student counts as `changed` even if just the order of their `emails` differs, or a classmate's row now
  has one of them.
- Saving a roster or a list of ignored words waits for every file to be matched, which takes a minute
  or two for a full college with long names. If the other of the two changes meanwhile, the matching
  starts over. After ten minutes it gets a 503, and the old roster or list stays.
- Two rosters, or two lists, that are sent at once count in the order that the service finished reading
  them, so the first may get `superseded`. It's told so only once its matching is done.

### Files
- A file has 1 byte to 10 MiB, and its name at most 255 bytes. A college has at most 10,000 files and
  20 GiB. Any type of file is taken, and files may come before the roster.
- An upload gets 201 if it adds a file, and 200 if it's a repeat.
- Saving a roster or a list matches the files again even if it's the same as before.
- A student whose only files are doubtful or rejected counts as having none.
- A recruiter's download is named for the student, and keeps its extension only if that's of a
  common document or picture format.

### Addresses
- Any Unicode white space counts as a space in an address, and its 254 bytes are counted in lower case.
  A cell with two addresses in it gives neither.
- A link doesn't remember an address that's on two students' rows. Such an address doesn't stop a link from
  following its student's other one, and gaining it isn't a change.
- A student's `waiting` counts the files that they sent, whoever those name, including any that wait
  as `student_gone`.

### Decisions
- If two officers decide the same file, the later decision stands. Deleting a file deletes its decision.
- An automatic link isn't a decision. An officer can make one last by linking the file themselves.
- To give an older link the addresses that its student has now, an officer links the file again.
- Between two rosters, a part is replaced if each name has one that the other can't account for. One
  correction may mix misspellings, initials and added parts, and a misspelled part counts as shared.
- Accents don't make two names different, but a space or a number does. Saikrishna for Sai Krishna
  is a correction, and so is Amit Kumar 2 for Amit Kumar 1, unless that was a classmate's name.

### Names
- A typo is a letter that's added, dropped, changed or swapped, and not the first. A name part may
  have one from five letters on, and two from nine.
- A title is before a name if any word that isn't set aside comes later, so "Nair, Ms. Priya" has one
  and `Priya Ms Resume` doesn't. It's left out of a download's name and of a name's 12 parts. One at the
  start, with its dot and a space, isn't counted in the 200 bytes either.
- A title that helps spell a whole name is one of the filename's words, so `Ms Priya.pdf` goes to
  M S Priya even beside Ms. Priya.
- For rule 11, a number under 100 or the end of a roll number is no roll number. A name that's spelled
  with a word that's set aside, as Rajkumar CS is, isn't matched as that, but goes to no classmate either.
- A whole name whose initials are just grouped another way, as `Priya K R` is for Priya KR, scores as the
  roster has it. But by rule 11 it contradicts a classmate's roll number or address, unless its words are
  all a classmate's too. A name that's only such initials, as `M D K` is for Md K, scores as it's written.
- Two words that join into a name part, as "Sai Krishna" does, are read apart for a student who scores
  more that way. If over four parts of one name are split, they're settled four at a time, and never
  score less than with all of them apart.
- Where Md or Kr could be a short form or two initials, it's whichever leaves less of the two names
  unexplained, and a short form if that's a tie. A roster's MD or KR stands for two of a filename's
  words, one of them a longer form, only if the rest of the name is there too.
- M D and K.R., written apart, are only initials. A roster's Md or Kr can always be read that way too.

### Roll numbers, dates and versions
- A number that isn't a roll number on the roster holds a file as `unknown_roll` if it's shaped like
  one or has three or more digits, as a phone number does. Years, dates and the end of the leading
  student's own roll number don't. Other numbers of one or two digits are ignored.
- A roll number that's all digits and is under 100, is written in pieces, or reads as a year or a
  date doesn't link a file without some of the name.
- A number under 100 is a guess however it's written, so 007, `(12)` and `1 2` are. The end of a
  longer roll number isn't, however short, so `Priya 7` can go to roll number 17 if nobody has 7.
- A word beside a roll number that's neither the student's name nor a known word such as "resume"
  counts as a contradiction, unless their whole name is there too and no classmate's name scores 50.
  So does a name on the roster that fits them only with an initial, as Varun fits Arun Verma.
- A version or a copy number is at most 99, and the day of a date is neither. Only the 1 of v1.2
  counts. Two digits that are a roll number on the roster are read as that, even in `(12)`.
- Unless it's written as in `v2`, a number is no version if it's followed by st, nd, rd or th, by a
  month's name, or by a hyphen and a digit with no space between. So `ver2 Dec` has none.

### Words that are set aside, and other papers
- The s of "Priya's" isn't an initial, and nor is the v of "resumev2". The usual extensions of
  documents, pictures and archives are set aside, and any other is read as a word.
- A built-in word in capitals keeps its last letter before another, or before a listed word, a version
  or a name on the roster. So `CVpriya` is CV and Priya, but `CVerma` is C and Verma. In one case
  throughout, only resume, cv, final, updated and latest are found beside a name, so `priyaitresume` has
  the word priyait, and `resumespriya` has spriya. A few names such as Marjan and Janit, and any on the
  roster, aren't read as built-in words joined.
- CVR or CVS is initials if a student has just those initials in a row. Otherwise its CV is set aside.
- A list's 200 words are counted as they're sent, with any repeats. JSON that isn't just a `words` list
  of texts gets `bad_words` too. The body has at most 5 MiB, and a list may come before the roster.
- A listed word isn't looked for inside another, so `priya'sinfosys` has the word
  sinfosys. It's set aside before "cv" or "final" is looked for inside it, so Cvent can be listed.
  Unlike a built-in word, it isn't found in `NITTresume` or `nittinfosys`.
- The "two of one name's parts run together" that keep a listed word are any two of its words, in either
  order, unless both are initials.
- In the list of other papers, a word ends at punctuation, a digit or a new capital, so `RahulPhoto`
  has photo and `finalmarksheet` has no marksheet. The CV of a roll number such as 21CV001 isn't the
  word CV, and nor is C.V., but a student's initials are if they're written as CV.
