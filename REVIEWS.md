# Reviews

## 2027-01-07, of 1c790ba

I ran the built server, and found four bugs. Each case starts with no files and an empty list of ignored
words, and its files are uploaded on one day, with no sender unless one is given.

### Bugs, worst first

**1. `Priya CVfinal.pdf` goes to whichever Priya has the initial V.**
- Input: the roster `21CS001,Priya Nair` and `21CS002,Priya Verma`. Upload `Priya Verma Resume.pdf`,
  and then Priya Nair's `Priya CVfinal.pdf`.
- Right: it waits as `weak_match`, as `Priya CV final.pdf`, `Priya cvfinal.pdf` and `Priya CVFinal.pdf`
  do. README.md sets such words aside, and nothing else tells the two students apart.
- Seen: it's linked to Priya Verma, 55 points with the initial "v", and **the recruiter downloads it in
  place of her own resume.** `PriyaCVfinal.pdf`, `Priya_CVupdated.pdf` and `Priya CVlatest.pdf` are
  linked to her too. Likewise `Priya Resumes.pdf` goes to a Priya Sharma, `Priya ITresume.pdf` to a
  Priya Thomas, and `Priya Resume 2nd Jan.pdf` to a Priya N D, each with Priya Nair on the roster.
- Also: `Rahul Sharma CVdraft.pdf`, `… CVold.pdf` and `… OLDresume.pdf` aren't marked as drafts, so each
  replaces an earlier `Rahul Sharma CV.pdf`.

**2. The day of a date counts as a version, so the recruiter gets an older resume.**
- Input: the roster `21CS003,Rahul Sharma`. Upload `Rahul Sharma Resume 28th Dec 2026.pdf`, then
  `Rahul Sharma Resume 5th Jan 2027.pdf`, and then `Rahul Sharma Resume v2.pdf`.
- Right: v2 is current, as it is when the dates are `28 Dec 2026` and `5 Jan 2027`. NOTES.md says that
  the day of a date is neither a version nor a copy number.
- Seen: their versions are 28, 5 and 2, and the recruiter gets December's file. The version is 28 too
  in `Resume 28-12`, `Resume 28-12-26 10.30`, `Resume28 Dec`, `rev 28 Dec` and `final version 28-12-2026`.

**3. A student called Md and initials loses a file with their exact name to a classmate.**
- Input: the roster `21CS001,Md K` and `21CS002,Mohammed Khan`. Upload `Md K Resume.pdf`.
- Right: it's linked to Md K, or waits. It's his name letter for letter, and README.md makes Md and Mohd
  forms of one part. With `Mohd K` on the roster, `Mohd K.pdf` is linked to him, 65 against 50.
- Seen: it's linked to Mohammed Khan, 50 against 15, and the recruiter downloads it as his. Even
  `21CS001 Md K.pdf` waits as `roll_contradicts_name`. It's the same for Md K S and Mohammed Sai Kumar.

**4. A roster is refused if many files come while it's being saved, and other colleges wait.**
- Input: slow/long_names.py's 5,000 students, and 10,000 tiny files called
  `ROLL NAME NIT Trichy Software Development Engineer Resume v1.pdf` (or v2). Upload 1,000 with no roster
  yet. Then send the roster, and at once the other 9,000, four at a time, which takes 5 s.
- Right: the roster is saved. All of that is within the limits, and NOTES.md lets files come first, and
  gives a roster ten minutes. Another college's saves don't wait for the matching.
- Seen: the roster gets 503 `unavailable` after 35 s, and the college has no students. Another college's
  upload waits 30 s. With that script's shorter filenames, and 1,400 to 4,000 files first, the roster
  is saved, and the other college waits 21 to 29 s. Nothing is lost, and it takes a very fast upload.

### For the owner to decide

README.md or NOTES.md allows each of these. I saw each, and each can give a recruiter the wrong file.

- **A leaver's file passes to a classmate, though the addresses tell them apart.** An officer links a file
  to `1,Rahul Kumar,a@x`, beside `2,Rahul Kumar,b@x`. The next roster is just `1,Rahul Kumar,b@x`, and the
  file is now his. So it is if `2,Rahul Kumar Singh,b@x` becomes `1,Rahul Kr Singh,b@x`. README.md gives
  this limit as "without an address to go by", but b@x was the classmate's. Should the file wait?
- **A newcomer can pass for a correction.** With no addresses, a link to Anita Sharma stays when her
  number goes to Ankita Sharma. A link to Priya Nair, who's corrected to Priya Nair K, stays when a Priya
  Suresh Nair K takes her number and Priya Nair is under another.
- **A listed word can hide a contradiction.** With RV listed, `21CS002 Priya RV.pdf` goes to 21CS002,
  Priya Menon, even though the roster spells a classmate "Priya RV". With Puja listed,
  `21CS006 Puja Shah.pdf` goes to 21CS006, Neha Shah, beside a Pooja Shah.
- **Other papers are linked as resumes:** `Arun Thomas passport.pdf`, `… Aadhar.pdf`, `… marks card.pdf`
  and `21CS004.jpg`. So are `Arun Thomas.pdf.crdownload`, `inbox/._Arun Thomas.pdf` and LibreOffice's
  `.~lock.Arun Thomas.odt#`. With Infosys and offer listed, so is `21CS009 Infosys offer.pdf`.
- **A stray letter or word picks among namesakes.** `Priya v.2`, `Priya B.E.` and `Priya_s_resume` go to
  Priya Verma, Priya B and Priya Sharma, and so does `Priya%27s Resume` to Priya Sharma. `Rahul Kumar
  Software` goes to Rahul Kumar beside Rahul Kumar Singh, and `Tarun` to Arun Thomas.
- **A roll number is believed.** `22CS101.pdf` goes to roll number 101. `21CS007 Ankita Sharma.pdf` goes
  to 21CS007, Anita Sharma, beside an Ankita Kumari Sharma.
- **A forwarded `Resume.pdf`** is linked to the student who forwarded it.

### Tried, with nothing found

- README.md's walk-through, and 7,820 files with students' own names, in five styles, for 40 drawn
  classes. Every wrong link among them was bug 3.
- Each of a college's routes as a stranger, another college's officer, a recruiter and the admin. A removed
  officer's token, and another college's file id and page cursor.
- The same file twice, and from eight senders at once. The same content under two names and in two
  colleges, with one deleted. A repeated idempotency key. 200 racing rosters and lists.
- A kill during uploads, after which all 1,715 that were acknowledged were there. Uploads and rosters
  that were cut short, and uploads as gzip or multipart.
- Rosters with a BOM, other separators, bad quotes, blank lines or UTF-16. Hindi, Tamil and accented
  names. Filenames with control characters or of 255 bytes. Bad lists, and listed words that are names,
  marks or papers. Saving a list between rosters that move an officer's link.
