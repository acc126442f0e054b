# Reviews

## January 9, 2027, of 99171c6 (agreed extensions)

I read the rules, their claims, the forms and the screens, and drove the built page in Chromium. Below,
today is March 1, 2027, and each case starts from the sample.

These showed nothing wrong:

- 200 random cases, opened from files and compared with a separate model of the rules: rows, the
  number of problems, 192 certificates' deadlines and the Calendar's table. They had odd calendars, stray
  and undelivered copies, and extensions. Filing, extending, Undo and Redo were tried on the same cases.
- Impossible and half-typed dates in a party's form, an extension to the year 9999, double clicks,
  markup in a name, damaged files, undoing New case, and two tabs editing one extension.
- Printing in dark mode, and a certificate of seven pages.
- A case of 300 parties and 9,000 deliveries, where no step took a second.

### Bugs

**1. A certificate is filed under a day that nobody entered, when Signed on isn't a real date.**

- Input: open the Opposition to Motion to Stay and press **Certificate**. In **Signed on**, type
  02/29/2027 on the keyboard, a day that doesn't exist. Press **Mark as filed**.
- Right answer: nothing is filed, and Print, Copy text and Download are off. README.md says so of a
  refused day, and that's what a day after today gets.
- What it did: the paper became **Filed**, with "Dated: February 2, 2027". Only then did a notice say
  that the field was invalid, beside "Marked as filed." Until the press, the one sign was a red outline.
  Print stayed on, and Download gave a certificate dated February 2.
- Likewise, 01/15/26 is filed as January 15, 2027, though rule 10 allows no day in January 2026.
  Erasing the month with Backspace files it as today.

**2. Send today misses an address that a copy came back from, if it has an accented capital.**

- Input: change Hattie Lindqvist's address to `3 Peña Street, Eastbank`. In the motion, record mail to
  her on January 5 at `3 PEÑA STREET, EASTBANK`, and tick **Came back undelivered**.
- Right answer: Send today warns that the paper came back from there. Rule 9 says "in capitals or not".
- What it did: it offered that address with no warning. With `3 PEñA STREET, EASTBANK`, it warns.

### For the owner to decide

I saw each of these. They follow from README.md's rules or known limits, but could hurt someone.

1. **A sealed copy that was returned or destroyed can become the one that served.** Fix the motion's
   other mistakes. Mail Voss Exhibit C on January 5 at `9 Old Road, Millbrook`, mark it retrieved on
   January 6, serve him by hand on January 20, and file. Then change his address to 9 Old Road. The
   amended certificate says that the January 5 copy served Okafor, and withdraws the leak. His deadline
   goes from February 3 to January 22. The table of deliveries no longer mentions the retrieval.
2. **A lawyer's move takes deadlines off the Calendar.** Change Celia Park's address. Her sealed copy of
   the motion now needs confirming, so Brightline's January 22 is gone. The paper shows the problem, but
   neither her form nor the Calendar says anything.
3. **Mail with nothing sealed counts at any address.** In the Opposition, change the address of
   Lindqvist's copy to Park's office. The form shows her address on record, but the paper stays Ready,
   and the certificate says that she was served there.
4. **An agreed day isn't always the day shown.** The ticket has the reply due on the agreed day, and the
   brief never has one on a closed day. Saturday, February 6 gives Monday, February 8, which is later
   than counsel agreed. A day in 2029 takes the reply off the Calendar, which only counts it as outside.
5. **Opening on Saturdays opens Christmas.** December 25, 2027 is then a court day, since the supplied
   calendar closes only the Friday on which it's observed.
6. **Two tabs that save at the same instant lose one change.** Both forms close, and neither warns. It
   took scripted presses, and with 2 ms between them both changes were kept.
7. **A tab that couldn't store a change is cut off once another tab saves.** It shows none of that tab's
   changes, such as a filing, and stores none of its own even when there's room again. Its warning stays
   up, and the other tab's work is safe, but the two versions can't be joined.
8. **A stored case that can't be read is replaced at the next save.** I tried one marked as from a later
   release. The page shows the sample with a warning, which goes at that save. The browser keeps the
   old text, but the page has no way to get it back.
