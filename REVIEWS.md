# Reviews

## January 8, 2027, after the rounding ticket (ff52b6c)

One bug was found, in reading headings. None was found in rounding, pairing, folding or saved work.

**Tried,** on the released page in Chromium:
- The edges of half a point, alone and with near matches, splits, funds and ended grants.
- 2,400 random months of people's salary, with all or some of the offers accepted, and undos. The copied memo and the counts agreed with a separate calculation. No move broke a grant's dates or took anything below zero.
- Odd headings, names, months and figures, lists pasted twice, and files with a byte-order mark or in Latin-1.
- Replacing a list and getting it back, two tabs accepting at once, full storage, and impossible or far-off dates.
- 33,000 rows, which took 3 seconds to paste and 1.5 for a keystroke in a list, and one person with 200 grants.

Below, Kelp and Reef run through 2026, and Dept is marked as a fund. Unless it says otherwise, a row is Bo Wu's for October 2026.

### Bug: a posting date beats Period Start and Period End, and correct pay is moved

The promised list:

    Bo Wu, Kelp, Oct 2026, 30
    Bo Wu, Reef, Nov 2026, 30

Payroll's list:

    Person, Grant, Date, Period Start, Period End, Percent
    Bo Wu, Kelp, 11/5/2026, 10/1/2026, 10/31/2026, 30

**The right answer** is that payroll's row is unreadable, and nothing is offered. README.md says: "If a heading has Date as well as start and end columns, and no other month column, its rows are unreadable". That's what happens under `Start, End`. The row is October's pay, and it's just what was promised.

**The page** puts October's pay in November, with nothing unreadable and no warning about the heading. It offers the exact mirror "Move 30% of Bo Wu’s salary from Kelp to Reef in November 2026." Once that's accepted, it's in the memo, with nothing unexplained.

Date also wins beside `Begin Date, End Date`, `From Date, To Date` and `Start Month, End Month`. The promised list does it too: under the heading above, `Bo Wu, Kelp, 8/5/2026, 10/1/2026, 12/31/2026, 30` counts for August alone, so October's correct 30 on Kelp is offered as a move to Dept.

### For the owner to decide

Each of these was seen. They follow the rules as written, or fall where the rules are silent, but could hurt a user. The worst come first.

1. **Fractions now pass as rounding.** Promise Kelp 0.3 and Reef 0.2, meaning 30% and 20%, and charge Kelp 0.5. All 3 rows are matched, Bo Wu is "Charged as promised", and the memo has nothing unexplained. Only Lists warns about fractions. Should the ledger and the memo?
2. **The wrong column can be taken for the person.** Head both lists `Staff, Investigator, Grant, Month, Percent`, with Ann Lee as the investigator of every row. Promise Bo Wu 30 on Kelp and Cy Fox 40 on Reef, and charge 50 and 20. The page adds the two people together, and offers to move 20% of Ann Lee's salary. If both are on Kelp, all is matched. Likewise, under `Employee, Grant, Name, Month, Percent`, the grant's title in Name becomes the person. Should the page say which columns it read?
3. **The wrong column can be taken for the percent.** Under `Effort %, Salary %`, payroll's list reads Effort, so a salary of 50 against a promise of 30 is matched. Under `Effort %, Committed Cost Share`, with 30 and 5, the promise is 5, and 25% of a correct charge is offered as a move to Dept.
4. **An end column with no start is ignored.** Under `Person, Grant, Month, End, Percent`, a promise of Kelp 30 for `Oct 2026, Dec 2026` counts for October alone. November's and December's correct charges are offered as a move to Dept. It's the same under `Date, End Date`.
5. **With a fund, a faulty promised list gives moves that look sound.** Charge Kelp 30, Reef 20 and Dept 50, and paste the promises of 30 and 20 twice. The page offers to double both grants from Dept, and the clue that the promise adds up several rows is nowhere. If Reef's promise is unreadable instead, it offers to move Reef's whole charge to Dept. The unreadable row is reported, but not beside that offer.
6. **Half months that have only a date are added up,** as README.md says. Promise Kelp 30 and Reef 30, and charge Kelp 30 on 10/15/2026 and on 10/31/2026. The page offers 30% from Kelp to Reef, which would leave Kelp with nothing.
7. **Rounding in the figures hides a split.** Promise Kelp, Reef and Tide 33.33 each, charge Kelp 100, and let someone else's row name Dept. The split misses by 0.01, so the only offer is 66.67% from Kelp to Dept, and Reef and Tide get nothing. The ticket asks for exact figures here.
8. **Salary can stay on an ended grant with its rows closed.** Let Kelp end in September, promise Reef 20, and charge Kelp 20.5 and Dept 79.5. After the near match, Kelp keeps 0.5, and nothing is open or unexplained. The correction's note does give the remainder. This is the second half of README.md's open question.
9. **Capitals alone can make an acceptance lapse.** Accept a move from payroll's `DEPT`, and then add someone else's promise that spells it `Dept`. The move leaves the memo, with the usual notice, and is offered again.
10. **Clearing can drop a mark that she relies on.** If she pastes over the samples, her own "Department funds" has the samples' mark. Clear both removes it, though its dialog says that fund marks are kept.
