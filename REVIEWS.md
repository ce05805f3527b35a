# Reviews

## January 8, 2027, after the rounding ticket (ff52b6c)

One bug was found, in reading headings. None was found in rounding, pairing, folding or saved work.

**Tried,** on the released page in Chromium:
- The edges of half a point, alone and with near matches, splits, funds and ended grants.
- 2,400 random months of people's salary, with all or some of the offers accepted, and undos. The copied memo and the counts agreed with a separate calculation. No move broke a grant's dates or took anything below zero.
- Odd headings, names, months and figures, lists pasted twice, and files with a byte-order mark or in Latin-1.
- Replacing a list and getting it back, two tabs accepting at once, full storage, and impossible or far-off dates.
- 33,000 rows, which took 3 seconds to paste and 1.5 for a keystroke in a list, and one person with 200 grants.

Below, Kelp and Reef run through 2026, and Dept is marked as a fund. Unless it says otherwise, a row is Bo Wu's for October 2026.

### Bug: a posting date beats Period Start and Period End, and correct pay is moved

The promised list:

    Bo Wu, Kelp, Oct 2026, 30
    Bo Wu, Reef, Nov 2026, 30

Payroll's list:

    Person, Grant, Date, Period Start, Period End, Percent
    Bo Wu, Kelp, 11/5/2026, 10/1/2026, 10/31/2026, 30

**The right answer** is that payroll's row is unreadable, and nothing is offered. README.md says: "If a heading has Date as well as start and end columns, and no other month column, its rows are unreadable". That's what happens under `Start, End`. The row is October's pay, and it's just what was promised.

**The page** puts October's pay in November, with nothing unreadable and no warning about the heading. It offers the exact mirror "Move 30% of Bo Wu’s salary from Kelp to Reef in November 2026." Once that's accepted, it's in the memo, with nothing unexplained.

Date also wins beside `Begin Date, End Date`, `From Date, To Date` and `Start Month, End Month`. The promised list does it too: under the heading above, `Bo Wu, Kelp, 8/5/2026, 10/1/2026, 12/31/2026, 30` counts for August alone, so October's correct 30 on Kelp is offered as a move to Dept.

### For the owner to decide

Each of these was seen. They follow the rules as written, or fall where the rules are silent, but could hurt a user. The worst come first.

1. **Fractions now pass as rounding.** Promise Kelp 0.3 and Reef 0.2, meaning 30% and 20%, and charge Kelp 0.5. All 3 rows are matched, Bo Wu is "Charged as promised", and the memo has nothing unexplained. Only Lists warns about fractions. Should the ledger and the memo?
2. **The wrong column can be taken for the person.** Head both lists `Staff, Investigator, Grant, Month, Percent`, with Ann Lee as the investigator of every row. Promise Bo Wu 30 on Kelp and Cy Fox 40 on Reef, and charge 50 and 20. The page adds the two people together, and offers to move 20% of Ann Lee's salary. If both are on Kelp, all is matched. Likewise, under `Employee, Grant, Name, Month, Percent`, the grant's title in Name becomes the person. Should the page say which columns it read?
3. **The wrong column can be taken for the percent.** Under `Effort %, Salary %`, payroll's list reads Effort, so a salary of 50 against a promise of 30 is matched. Under `Effort %, Committed Cost Share`, with 30 and 5, the promise is 5, and 25% of a correct charge is offered as a move to Dept.
4. **An end column with no start is ignored.** Under `Person, Grant, Month, End, Percent`, a promise of Kelp 30 for `Oct 2026, Dec 2026` counts for October alone. November's and December's correct charges are offered as a move to Dept. It's the same under `Date, End Date`.
5. **With a fund, a faulty promised list gives moves that look sound.** Charge Kelp 30, Reef 20 and Dept 50, and paste the promises of 30 and 20 twice. The page offers to double both grants from Dept, and the clue that the promise adds up several rows is nowhere. If Reef's promise is unreadable instead, it offers to move Reef's whole charge to Dept. The unreadable row is reported, but not beside that offer.
6. **Half months that have only a date are added up,** as README.md says. Promise Kelp 30 and Reef 30, and charge Kelp 30 on 10/15/2026 and on 10/31/2026. The page offers 30% from Kelp to Reef, which would leave Kelp with nothing.
7. **Rounding in the figures hides a split.** Promise Kelp, Reef and Tide 33.33 each, charge Kelp 100, and let someone else's row name Dept. The split misses by 0.01, so the only offer is 66.67% from Kelp to Dept, and Reef and Tide get nothing. The ticket asks for exact figures here.
8. **Salary can stay on an ended grant with its rows closed.** Let Kelp end in September, promise Reef 20, and charge Kelp 20.5 and Dept 79.5. After the near match, Kelp keeps 0.5, and nothing is open or unexplained. The correction's note does give the remainder. This is the second half of README.md's open question.
9. **Capitals alone can make an acceptance lapse.** Accept a move from payroll's `DEPT`, and then add someone else's promise that spells it `Dept`. The move leaves the memo, with the usual notice, and is offered again.
10. **Clearing can drop a mark that she relies on.** If she pastes over the samples, her own "Department funds" has the samples' mark. Clear both removes it, though its dialog says that fund marks are kept.

## January 8, 2027, a second review of the same code (9917db5)

Two bugs were found in reading CSV rows, and a small one in printing. The bug above is still there, since no code has changed.

**Tried,** on the released page in Chromium, where the first review didn't look:
- Which corrections are offered. For 2,000 random people over four months, a separate model of README.md's rules gave the same 11,986 offers, and the same number stopped by dates. That covers ties, splits, near matches, two funds, part months and folding, but not the tie flags or the clues.
- Cells that hold separators, quotes or line breaks, headings on two lines, names such as `__proto__`, and years from 0 to 9999.
- The real clipboard and keyboard: pasting cells with a picture, undo, Tab, and retyping part of a date. Also saving dates while another tab changes a list.
- Sorting, searching and filtering the tables, downloading the memo, and printing to PDF, in dark mode too.
- 20,000 unreadable rows, a whole list on one line, and ten years for 500 people. No step took more than about 5 seconds.

As above, Kelp and Reef run through 2026, Dept is marked as a fund, and a row is Bo Wu's for October 2026 unless it says otherwise.

### Bug 1: the second line of a cell is read as a whole name, and two people become one

A spreadsheet quotes a cell that has a line break. Open this file as the promised list:

    Person,Grant,Month,Percent
    "Bo Wu
    (postdoc)",Kelp,Oct 2026,30
    "Cy Fox
    (postdoc)",Reef,Oct 2026,40

Payroll's file is the same, with 50 and 20 in place of 30 and 40.

**The right answer** is that Bo Wu is 20 over and Cy Fox 20 under, or else that these rows are unreadable. Either way nothing is offered, since SPEC.md pairs differences only for the same person.

**The page** calls each row's first line unreadable, but reads its second as a row for someone called `(postdoc)"`. It adds the two people together, and offers the exact mirror `Move 20% of (postdoc)"’s salary from Kelp to Reef in October 2026.` Once that's accepted, it's in the memo, with nothing unexplained. The 4 rows are counted as 8.

It can hide a real mistake too. With Grant as the first column, promise 30 on `"Kelp⏎year 2"` and 20 on `"Reef⏎year 2"`, where ⏎ is a line break, and charge 50 to the first. Bo Wu is "Charged as promised", with 3 rows matched and 3 unreadable.

### Bug 2: a semicolon or a bar inside a cell makes a good CSV row unreadable

The promised list:

    Person,Grant,Month,Percent,Notes
    Bo Wu,Kelp,2026-10,30,
    Bo Wu,Reef,2026-10,20,"PI; year 2; renewed; no cost share"

Payroll has Kelp 30, Reef 20 and Dept 50.

**The right answer** is that all 5 rows are matched. This is a valid CSV file, and the page's guide says that the four columns can come "among others".

**The page** says of line 3, "It has 4 columns, not 5", though it has 5. It then offers "Move 20% of Bo Wu’s salary from Reef to Dept in October 2026", which takes a correct charge off its grant. The false reason gives her no way to mend the row. It's the same without the quotes.

One semicolon can be enough. `Bo Wu,"Reef; year 2",2026-10,20` "has 2 columns, not 4", though a row like it with `Oct 2026` is read. `Bo Wu,"10|200|3000|40|55",Oct 2026,30` "has 5 columns, not 4".

### Bug 3, a small one: the printed memo clips its numbers from 100 on

Accept 130 corrections, and print the memo to PDF on Letter paper. **Each number should be whole,** but from 100 on, the left half of the first digit is cut off at the margin. The sentences are whole.

### For the owner to decide

Each of these was seen, and none is in the list above. The worst come first.

1. **The memo can give away private columns.** It quotes an unreadable row in full, with the columns that the page ignores. Under `Person, SSN, Annual salary, Grant, Month, Percent`, a row dated `10/31/26` puts that person's SSN and salary in the memo. Should it quote only the four cells that are read?
2. **A promise that's renewed in mid-month counts twice,** as README.md's rule implies. Promise Kelp 30 from 1/1/2026 to 10/15/2026, and 30 from 10/16/2026 to 12/31/2026, and charge Kelp 30 and Dept 70. The page offers another 30% from Dept to Kelp, with no clue. Nothing was pasted twice, and the list is correct.
3. **Two people with one name are added together,** even beside an Employee ID column that tells them apart. Promise one Bo Wu 30 on Kelp and the other 30 on Reef, and swap their charges. All 4 rows are matched.
4. **A transfer that payroll posts a month later is offered back.** Promise Kelp 30 and Reef 20 for October and November. Charge Kelp 50 in October, and in November the right figures, along with Kelp −20 and Reef 20. The page offers 20% from Kelp to Reef in October, and the reverse in November. If she accepts just the first, the mistake is corrected twice.
5. **A grant's last month can be charged in full, however few days it has.** Let Kelp and its promise of 30 end on October 1, and charge Kelp 30 and Dept 70. Bo Wu is "Charged as promised". README.md exempts part months, but should the ledger point them out?
6. **A grant that's spelled two ways is an exact mirror of itself.** With a zero-width space after Kelp in payroll's list, the offer reads "from Kelp to Kelp". Likewise `O’Wu` and `O'Wu` are two people, though that only leaves their rows open.
7. **Pasting over the samples keeps their made-up dates.** A real grant called NIH Memory Trial then takes salary with no dates entered by her. **Paste your own** and **Clear both** do remove them.
8. **The memo doesn't say whose promise wasn't compared.** It has only "Promised list, line 2. Payroll’s list doesn’t reach January 2027", and its reader doesn't have the list.
