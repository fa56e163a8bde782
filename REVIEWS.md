# Reviews

## 2027-01-07, of 1c790ba

I ran the built server, and found four bugs. Each case starts with no files and an empty list of ignored
words, and its files are uploaded on one day, with no sender unless one is given.

### Bugs, worst first

**1. `Priya CVfinal.pdf` goes to whichever Priya has the initial V.**
- Input: the roster `21CS001,Priya Nair` and `21CS002,Priya Verma`. Upload `Priya Verma Resume.pdf`,
  and then Priya Nair's `Priya CVfinal.pdf`.
- Right: it waits as `weak_match`, as `Priya CV final.pdf`, `Priya cvfinal.pdf` and `Priya CVFinal.pdf`
  do. README.md sets such words aside, and nothing else tells the two students apart.
- Seen: it's linked to Priya Verma, 55 points with the initial "v", and **the recruiter downloads it in
  place of her own resume.** `PriyaCVfinal.pdf`, `Priya_CVupdated.pdf` and `Priya CVlatest.pdf` are
  linked to her too. Likewise `Priya Resumes.pdf` goes to a Priya Sharma, `Priya ITresume.pdf` to a
  Priya Thomas, and `Priya Resume 2nd Jan.pdf` to a Priya N D, each with Priya Nair on the roster.
- Also: `Rahul Sharma CVdraft.pdf`, `… CVold.pdf` and `… OLDresume.pdf` aren't marked as drafts, so each
  replaces an earlier `Rahul Sharma CV.pdf`.

**2. The day of a date counts as a version, so the recruiter gets an older resume.**
- Input: the roster `21CS003,Rahul Sharma`. Upload `Rahul Sharma Resume 28th Dec 2026.pdf`, then
  `Rahul Sharma Resume 5th Jan 2027.pdf`, and then `Rahul Sharma Resume v2.pdf`.
- Right: v2 is current, as it is when the dates are `28 Dec 2026` and `5 Jan 2027`. NOTES.md says that
  the day of a date is neither a version nor a copy number.
- Seen: their versions are 28, 5 and 2, and the recruiter gets December's file. The version is 28 too
  in `Resume 28-12`, `Resume 28-12-26 10.30`, `Resume28 Dec`, `rev 28 Dec` and `final version 28-12-2026`.

**3. A student called Md and initials loses a file with their exact name to a classmate.**
- Input: the roster `21CS001,Md K` and `21CS002,Mohammed Khan`. Upload `Md K Resume.pdf`.
- Right: it's linked to Md K, or waits. It's his name letter for letter, and README.md makes Md and Mohd
  forms of one part. With `Mohd K` on the roster, `Mohd K.pdf` is linked to him, 65 against 50.
- Seen: it's linked to Mohammed Khan, 50 against 15, and the recruiter downloads it as his. Even
  `21CS001 Md K.pdf` waits as `roll_contradicts_name`. It's the same for Md K S and Mohammed Sai Kumar.

**4. A roster is refused if many files come while it's being saved, and other colleges wait.**
- Input: slow/long_names.py's 5,000 students, and 10,000 tiny files called
  `ROLL NAME NIT Trichy Software Development Engineer Resume v1.pdf` (or v2). Upload 1,000 with no roster
  yet. Then send the roster, and at once the other 9,000, four at a time, which takes 5 s.
- Right: the roster is saved. All of that is within the limits, and NOTES.md lets files come first, and
  gives a roster ten minutes. Another college's saves don't wait for the matching.
- Seen: the roster gets 503 `unavailable` after 35 s, and the college has no students. Another college's
  upload waits 30 s. With that script's shorter filenames, and 1,400 to 4,000 files first, the roster
  is saved, and the other college waits 21 to 29 s. Nothing is lost, and it takes a very fast upload.

### For the owner to decide

README.md or NOTES.md allows each of these. I saw each, and each can give a recruiter the wrong file.

- **A leaver's file passes to a classmate, though the addresses tell them apart.** An officer links a file
  to `1,Rahul Kumar,a@x`, beside `2,Rahul Kumar,b@x`. The next roster is just `1,Rahul Kumar,b@x`, and the
  file is now his. So it is if `2,Rahul Kumar Singh,b@x` becomes `1,Rahul Kr Singh,b@x`. README.md gives
  this limit as "without an address to go by", but b@x was the classmate's. Should the file wait?
- **A newcomer can pass for a correction.** With no addresses, a link to Anita Sharma stays when her
  number goes to Ankita Sharma. A link to Priya Nair, who's corrected to Priya Nair K, stays when a Priya
  Suresh Nair K takes her number and Priya Nair is under another.
- **A listed word can hide a contradiction.** With RV listed, `21CS002 Priya RV.pdf` goes to 21CS002,
  Priya Menon, even though the roster spells a classmate "Priya RV". With Puja listed,
  `21CS006 Puja Shah.pdf` goes to 21CS006, Neha Shah, beside a Pooja Shah.
- **Other papers are linked as resumes:** `Arun Thomas passport.pdf`, `… Aadhar.pdf`, `… marks card.pdf`
  and `21CS004.jpg`. So are `Arun Thomas.pdf.crdownload`, `inbox/._Arun Thomas.pdf` and LibreOffice's
  `.~lock.Arun Thomas.odt#`. With Infosys and offer listed, so is `21CS009 Infosys offer.pdf`.
- **A stray letter or word picks among namesakes.** `Priya v.2`, `Priya B.E.` and `Priya_s_resume` go to
  Priya Verma, Priya B and Priya Sharma, and so does `Priya%27s Resume` to Priya Sharma. `Rahul Kumar
  Software` goes to Rahul Kumar beside Rahul Kumar Singh, and `Tarun` to Arun Thomas.
- **A roll number is believed.** `22CS101.pdf` goes to roll number 101. `21CS007 Ankita Sharma.pdf` goes
  to 21CS007, Anita Sharma, beside an Ankita Kumari Sharma.
- **A forwarded `Resume.pdf`** is linked to the student who forwarded it.

### Tried, with nothing found

- README.md's walk-through, and 7,820 files with students' own names, in five styles, for 40 drawn
  classes. Every wrong link among them was bug 3.
- Each of a college's routes as a stranger, another college's officer, a recruiter and the admin. A removed
  officer's token, and another college's file id and page cursor.
- The same file twice, and from eight senders at once. The same content under two names and in two
  colleges, with one deleted. A repeated idempotency key. 200 racing rosters and lists.
- A kill during uploads, after which all 1,715 that were acknowledged were there. Uploads and rosters
  that were cut short, and uploads as gzip or multipart.
- Rosters with a BOM, other separators, bad quotes, blank lines or UTF-16. Hindi, Tamil and accented
  names. Filenames with control characters or of 255 bytes. Bad lists, and listed words that are names,
  marks or papers. Saving a list between rosters that move an officer's link.

## 2027-01-07, of 9a5be82

A second review of the same code, which looked where the one above didn't. I ran the built server, and
found six more bugs. Each case starts with no files and an empty list, and its files come on one day with
no sender. Unless roll numbers are given, the students are 21CS001, 21CS002 and so on, in order.

### Bugs, worst first

**1. A student's own name, with only its dots or capitals changed, goes to a classmate.**
- Input: the roster `KVSN Raju` and `K Venkata Raju`. Upload `K Venkata Raju Resume.pdf`, and then
  `K.V.S.N. Raju Resume.pdf`.
- Right: the second is linked to KVSN Raju, or waits. It's his name letter for letter, and it's linked to
  him if the roster has the dots. `K.V.S. Raju.pdf` is linked to a KVS Raju.
- Seen: it's linked to K Venkata Raju, 60 against 35, and **the recruiter downloads it in place of his own
  resume.** KVSN Raju's own roll number or address only makes it wait, as a contradiction.
- Likewise, each of these goes to the second student. The last two differ from the roster only in capitals.

  | File | Its student | Linked to | Points |
  |-|-|-|-|
  | `A.S.R. Murthy.pdf` | ASR Murthy | Suresh Ram Murthy | 70 against 45 |
  | `RajKumar S Resume.pdf` | Rajkumar S | Raj Kumar Singh | 105 against 65 |
  | `SivaRamaKrishna Reddy.pdf` | Sivaramakrishna Reddy | Rama Krishna Reddy | 110, and he isn't a candidate |

**2. A roster that was given up on overwrites the next one, after that one was acknowledged.**
- Input: 2,000 files called `ROLL NAME Software Engineer Resume.pdf`, for students with five-part names
  like slow/long_names.py's. Send a roster of 5,000 with `curl -m 2`, which gives up, as an officer would
  who saw that it was the wrong file. Then send the right one, with 300 of those students and
  `99X1,Late Joiner`, and link a file to 99X1.
- Right: the second roster stays. It was sent after the first caller had gone, and it's the only one that
  got a 200. NOTES.md's rule 6 says that an acknowledged roster is never lost.
- Seen: the second gets 200 in 0.5 s, and the link is made. About 4 s later **the first roster replaces it,
  and nobody is told.** 99X1 gets 404, and the file waits as `student_gone`. It takes a first roster that's
  slower to match than the second, and NOTES.md gives a full college's a minute or two.

**3. A roster's Mr and Ms count as the student's initials, so a contradiction is linked.**
- Input: the roster `Ms. Priya Nair`, `Ms. Priya Menon`, `Mr. Amit Sharma` and `Mr. Rahul Sharma`. Upload
  `21CS001 Priya M.pdf` and `21CS003 R Sharma.pdf`.
- Right: both wait as `roll_contradicts_name`, as they do without the titles. SPEC.md says that such a file
  always goes to review.
- Seen: they're linked to Priya Nair and Amit Sharma with 155 points, and the recruiter downloads them as
  theirs. `R Sharma.pdf` alone is linked to Mr. Amit Sharma if he's the only Sharma.
- Also: an officer links a file to `Ms. Priya Nair`, and the next roster has `Priya Menon` under that number.
  README.md says that it waits, but it's now Priya Menon's. So it is from `Priya Menon` to `Ms. Priya Nair`,
  and from `Mr. Amit Sharma` to `Rahul Sharma`.

**4. Initials that begin with CV lose those letters, so a contradiction is linked.**
- Input: the roster `CVR Murthy` and `Ramesh Murthy`. Upload `Ramesh Murthy.pdf`, and then
  `21CS002 CVR Murthy.pdf`, which has one student's exact name and the other's roll number.
- Right: it waits as `roll_contradicts_name`, as `21CS002 C.V.R. Murthy.pdf` does, and as the same case
  does with KVR.
- Seen: it's linked to Ramesh Murthy, 165 against 55, and replaces his resume. Even in `CVR Murthy.pdf`,
  Ramesh is the first candidate. And `Priya CVR.pdf` goes to Priya Reddy beside Priya Nair.

**5. A year of passing counts as a version.** This is akin to the last review's bug 2.
- Input: the roster `Rahul Sharma`. Upload `Rahul Sharma Resume'27.pdf` and `Rahul Sharma Resume v2.pdf`.
- Right: v2 is current, since the other has no version. `Resume 2026-27` is read as having none.
- Seen: the first is version 27, and the recruiter gets it. `Resume 26-27` is version 26, and
  `Resume 4th year` is version 4.

**6. A date after CV holds a clear file, if the roll numbers begin with two letters.**
- Input: the roster `CS2101,Anil Rao`. Upload `Anil Rao CV 28-12-2026.pdf`.
- Right: it's linked, as `Anil Rao Resume 28-12-2026.pdf` is. NOTES.md says that a date doesn't hold a file.
- Seen: it waits as `unknown_roll`. So does `… CV 28 Dec.pdf` if he's CS01, and `… CV 5-12-2026.pdf` if
  he's CS001.

### For the owner to decide

README.md or NOTES.md allows each of these. I saw each, and each can give a recruiter the wrong file.

- **A date or a count is read as a roll number, and picks the student.** With roll numbers 120 and 121,
  both Priyas, `Priya Resume 12-1-2027.pdf` goes to 121. Anyone's `CV 02 Jan.pdf` goes to roll number CV02,
  `CV 2.pdf` to CV2 and `Resume v2.pdf` to V2, each with the full 100 points.
- **A mentor's address can be a student's.** With a `Mentor Email` column, a mentor who has just one
  student on the roster counts as that student, so any `Resume.pdf` that they send is linked to them.
- **A namesake's number, or initials such as CS, contradict nothing.** `21CS001 Amit Kumar 2.pdf` goes to
  21CS001, Amit Kumar 1, beside an Amit Kumar 2. `21CS002 Priya CS.pdf` goes to 21CS002, Priya Menon,
  beside a Priya CS.
- **A role, a title or a repeated name is read as initials.** Beside a Rahul Sharma, `Rahul DS Resume.pdf`
  goes to Rahul Dev Singh, and `Mr Rahul.pdf` to Rahul Mohan Rao. `Krishna V. Resume - Krishna V.`, named
  as some upload forms do, goes to Venkata Krishna KVS beside Krishna V.
- **Two initials can swap and pass for a correction.** An officer's link to Ravi Kumar S stays when his
  number goes to a Suresh Kumar R.
- **An upgrade doesn't match files again.** A marksheet that the build of 1caeb45 linked is still the
  recruiter's download, until the college next saves a roster or a list.

### Tried, with nothing found

- Data from the builds of 1caeb45, 27f3e01 and 368d4e0, after a kill. Every file, decision and download
  was as before, and senders, lists and rosters then worked on it.
- 21,108 files with students' own names, in six styles, for 30 drawn classes with South Indian names and
  initials. The only wrong links were 12 that had the name twice. No style divided a name as bug 1's do.
- Five colleges' largest rosters at once, beside another's uploads. The longest filenames against 5,000
  long names. A page of 1,000 resumes, and uploads straight after 1,000 deletions. A page of files can
  end early, at 118 of 200, but it has a `next`.
- A download's caching and range headers. One idempotency key for two files. Huge, blank and
  undecodable roll numbers, ids and cursors. Roll numbers that begin or end with a classmate's, and their
  endings. Filenames with two students or a folder in them, and Hindi names a vowel sign apart.
