# Reviews

Of the bugs below, two still stand: the accented address in Send today, and the Calendar's search. The
others have been fixed. So have the first review's points 1 and 2, and the second's point 1 as far as
it's about material that was returned or destroyed. Rule 13's choices stand, which settles the first's
point 4.

## January 9, 2027, of 99171c6 (agreed extensions)

I read the rules, their claims, the forms and the screens, and drove the built page in Chromium. Below,
today is March 1, 2027, and each case starts from the sample.

These showed nothing wrong:

- 200 random cases, opened from files and compared with a separate model of the rules: rows, the
  number of problems, 192 certificates' deadlines and the Calendar's table. They had odd calendars, stray
  and undelivered copies, and extensions. Filing, extending, Undo and Redo were tried on the same cases.
- Impossible and half-typed dates in a party's form, an extension to the year 9999, double clicks,
  markup in a name, damaged files, undoing New case, and two tabs editing one extension.
- Printing in dark mode, and a certificate of seven pages.
- A case of 300 parties and 9,000 deliveries, where no step took a second.

### Bugs

**1. A certificate is filed under a day that nobody entered, when Signed on isn't a real date.**

- Input: open the Opposition to Motion to Stay and press **Certificate**. In **Signed on**, type
  02/29/2027 on the keyboard, a day that doesn't exist. Press **Mark as filed**.
- Right answer: nothing is filed, and Print, Copy text and Download are off. README.md says so of a
  refused day, and that's what a day after today gets.
- What it did: the paper became **Filed**, with "Dated: February 2, 2027". Only then did a notice say
  that the field was invalid, beside "Marked as filed." Until the press, the one sign was a red outline.
  Print stayed on, and Download gave a certificate dated February 2.
- Likewise, 01/15/26 is filed as January 15, 2027, though rule 10 allows no day in January 2026.
  Erasing the month with Backspace files it as today.

**2. Send today misses an address that a copy came back from, if it has an accented capital.**

- Input: change Hattie Lindqvist's address to `3 Peña Street, Eastbank`. In the motion, record mail to
  her on January 5 at `3 PEÑA STREET, EASTBANK`, and tick **Came back undelivered**.
- Right answer: Send today warns that the paper came back from there. Rule 9 says "in capitals or not".
- What it did: it offered that address with no warning. With `3 PEñA STREET, EASTBANK`, it warns.

### For the owner to decide

I saw each of these. They follow from README.md's rules or known limits, but could hurt someone.

1. **A sealed copy that was returned or destroyed can become the one that served.** Fix the motion's
   other mistakes. Mail Voss Exhibit C on January 5 at `9 Old Road, Millbrook`, mark it retrieved on
   January 6, serve him by hand on January 20, and file. Then change his address to 9 Old Road. The
   amended certificate says that the January 5 copy served Okafor, and withdraws the leak. His deadline
   goes from February 3 to January 22. The table of deliveries no longer mentions the retrieval.
2. **A lawyer's move takes deadlines off the Calendar.** Change Celia Park's address. Her sealed copy of
   the motion now needs confirming, so Brightline's January 22 is gone. The paper shows the problem, but
   neither her form nor the Calendar says anything.
3. **Mail with nothing sealed counts at any address.** In the Opposition, change the address of
   Lindqvist's copy to Park's office. The form shows her address on record, but the paper stays Ready,
   and the certificate says that she was served there.
4. **An agreed day isn't always the day shown.** The ticket has the reply due on the agreed day, and the
   brief never has one on a closed day. Saturday, February 6 gives Monday, February 8, which is later
   than counsel agreed. A day in 2029 takes the reply off the Calendar, which only counts it as outside.
5. **Opening on Saturdays opens Christmas.** December 25, 2027 is then a court day, since the supplied
   calendar closes only the Friday on which it's observed.
6. **Two tabs that save at the same instant lose one change.** Both forms close, and neither warns. It
   took scripted presses, and with 2 ms between them both changes were kept.
7. **A tab that couldn't store a change is cut off once another tab saves.** It shows none of that tab's
   changes, such as a filing, and stores none of its own even when there's room again. Its warning stays
   up, and the other tab's work is safe, but the two versions can't be joined.
8. **A stored case that can't be read is replaced at the next save.** I tried one marked as from a later
   release. The page shows the sample with a warning, which goes at that save. The browser keeps the
   old text, but the page has no way to get it back.

## January 9, 2027, of bd569a4 (a second look)

The code is as it was for the review above, so its two bugs stand. I looked where it didn't, and drove
the built page in Chromium with real keys and clicks. Again, today is March 1, 2027, and each case starts
from the sample.

These showed nothing wrong:

- A new case typed in from nothing to a filing, with two parties of one name, quotes and an emoji. It
  was the same after a reload, and after a trip through a file.
- Replacing a case and getting it back by Undo or from its file. A file with a byte order mark, and
  the sample rewritten in each of the three earlier formats.
- Cases of 200 and 330 filed papers, of 3.6 and 5.9 MB. No step took two seconds. The larger was
  reported as not stored, and could still be edited, saved to a file and opened again.
- Scrolling through 154 deliveries and 151 differences, and printing a paper with that many deliveries.
- A tab that was frozen, or left and reached again by Back, while another changed a filed paper.
- Today's date in six locales, including Thai and Persian, from UTC−10 to UTC+14.

### Bugs

**1. A paper's form drops a party whose name was typed but not picked, and says that it's saved.**

- Input: press **New paper**, give it a title, and add a sealed attachment, Exhibit D. In **Cleared to
  see it**, type `Hattie Lindqvist` and press Tab. Her name stays in the field. Press **Save**.
- Right answer: she's cleared, or the form stays open and says that she hasn't been picked. It showed
  her full name under that heading when it was saved.
- What it did: it said "Saved", and cleared nobody. The paper's page says so, but not as a problem.
  Send today says to leave Exhibit D out of her copy. Following it makes the paper Ready, and the
  certificate says of her, "This party is not cleared for sealed Exhibit D." Under rule 5, a cleared
  party with such a copy hasn't been served.
- Likewise, a second filer that's typed in **Filed by** is dropped at a click on Save. A misspelled
  name, such as `Hattie Lindquist`, shows "No matches", and Enter then saves the form without it.

**2. Whom to serve on gives today's answers for a day that it can't read.**

- Input: in People, type 12/30/26 in **Whom to serve on**.
- Right answer: Priya Raman for Okafor, as 12/30/2026 gives, or else no answer.
- What it did: it gave Daniel Voss, at dan@vosslaw.example. On that day he wasn't acting, and had given
  no consent. The field gets a red outline, but nothing says that the list is for today. Leaving the
  field empties it, and the list stays. 11/31/2026 does the same. It's like the last review's first bug,
  on another screen, and nothing is stored.

**3. The Calendar's search doesn't find a deadline by the words that its table shows.**

- Input: in the motion, extend Tidewater to February 2. Its row in the Calendar reads "Tue, Feb 2, 2027
  Extended". Search for `Tue, Feb 2, 2027`, or for `Extended`.
- Right answer: that row, as `Feb 2` gives.
- What it did: "No results", as if nothing were due that day, or extended.

### For the owner to decide

I saw each of these. They follow from README.md's rules or the page's design, but could hurt someone.

1. **A clearance has no date, so a later one rewrites the past.** Fix the motion, with Park's Exhibit C
   retrieved on January 6, and file. Then clear Brightline for it, as a later order might. The amended
   certificate withdraws the leak, and says that Brightline's copy included Exhibit C. Nobody is told to
   send it again, though Park no longer has it.
2. **A sealed copy by hand never goes astray.** Record Voss's Exhibit C by hand at 905 Union Avenue, which
   is Park's office. It serves Okafor, and no leak is found. Rule 5 covers only post and email.
3. **Sealed material is advised for a party that has since left.** Make January 10 Okafor's last day in
   the case. On March 1, Send today still says to send Voss Exhibit C, and that starts a deadline.
4. **Enter in Filed by adds a filer.** In the motion's form, click in that field and press Enter twice, as
   if to save. The first adds Tidewater, and the second saves. Tidewater is then owed no copy.
5. **A party that a filed certificate names can be deleted at one press,** if it was served through a
   lawyer. Deleting Brightline takes its three deadlines off the Calendar, and only the filed paper says
   that anything is amiss. A delivery with an open leak goes as easily, and is then never disclosed.
   Undo brings either back, but only until a reload.
6. **An email address with an accent can't be given a consent.** `josé@bufete.example` and
   `a@münchen.example` are both refused, with "Each consent needs a whole email address."
