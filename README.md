# Promised Effort, Charged Salary

This page is for a university's grant administrator. It compares the time that people promised to research grants with what payroll charged, and finds salary that landed on the wrong grant. You accept the corrections that you believe, and it writes a memo for payroll. It has no server, so what you paste stays in your browser.

To start it, run `stet run` in this folder, and open the address that it prints. You need Stet, and Node 22.15 or later. Stet's pages are experimental, and this one has been tried only in Chromium.

## Doing a quarter

The page opens on a made-up quarter. Choose **Paste your own** to clear it, and paste this under **What was promised**:

```
Person, Grant, Months, Percent
Bo Wu, Kelp, Oct-Dec 2026, 30
Bo Wu, Reef, Oct-Dec 2026, 20
```

Paste this under **What payroll charged**:

```
Person, Grant, Months, Percent
Bo Wu, Kelp, Oct 2026, 30
Bo Wu, Reef, Oct 2026, 20
Bo Wu, Kelp, Nov-Dec 2026, 50
Bo Wu, Dept, Oct-Dec 2026, 50
```

Open **Grant dates**. For both Kelp and Reef, choose **Enter dates**, and save January 1, 2026 as the first day and December 31, 2026 as the last. Dept pays the rest of Bo Wu's salary, so tick its box under **Department fund**. Dates and marks are kept for next quarter.

Open the **Ledger**. It offers one correction:

> Move 20% of Bo Wu’s salary from Kelp to Reef in each month from November to December 2026.

The top of the page counts the rows of both lists. Those that agree are matched, and those that don't are open:

> 6 rows = 3 matched + 0 corrected + 3 open + 0 unreadable

Choose **Accept**, and the counts become:

> 6 rows = 3 matched + 3 corrected + 0 open + 0 unreadable

Open the **Memo**, which now has that correction and nothing unexplained. You can copy, download or print it. **Every row** shows what became of each row, and links back to its line.

## How far to trust it

It's proved that a correction never changes a person's total for the month, moves a charge onto a grant outside its dates, or takes a fund below zero. It's also proved that every row is counted, that undoing one correction leaves the others standing, and that the memo has an item for each difference of more than half a point that remains.

Reading the lists is only tested, so a misread row can give a wrong correction that keeps every proved rule. The wording, the memo's privacy and the page itself are only tested too. Before you send a memo, read [Limits that can mislead you](#limits-that-can-mislead-you).

## The words used here

- A **row** gives a person, a grant, a month or a range of months, and a **share**, which is a percent of each month. Headings and blank lines aren't rows.
- A **heading** is a line that names the columns, and each of its cells is a **title**.
- A **fund** is a name that you've marked as a department fund. It pays whatever the grants don't.
- A grant's **difference** is its charge less its promise, for one person and month, in points of percent. It's **over** if that's positive, and **under** if it's negative. A difference of half a point or less is **rounding**.
- A **correction** takes salary off one name and puts it on another. It's a **mirror** if one grant is over and another is under, and a **move** if one side is a fund.
- A correction is an **offer** if you can accept it, and is **stopped** if dates don't allow it. One that you accepted **lapses** if it's no longer offered.
- A person's month is a **whole month** if payroll adds up to 100, give or take 0.1, with no grant or fund below zero.
- A month is **outside a grant's dates** if it has dates, and none of the month's days is within them. In a **part month**, only some are.
- Apart from rounding, a difference that no accepted correction settles is **unexplained**, and its **clue** is the sentence beneath it that suggests why.
- A row is **unreadable** if the page can't tell what it says. It's **open** if none of its months was compared, or if in one of them its grant is unexplained. A fund's row is open in a month that isn't whole. Otherwise it's **corrected** if an accepted correction touches it, and **matched** if none does.

## The rules

### Lists and rows

- You can paste a list or open a CSV file. The page asks before a file replaces a list of your own.
- With no heading, the columns are the person, the grant, the month and the percent. A line whose cells are all empty is blank.
- Capitals and spacing don't matter in a name, and `Wu, Bo` is the person Bo Wu.
- A share is written as `25`, `12.5%` or `12,5`, and is at most 100. It's rounded to two decimals, and a decimal comma takes at most two. Payroll's may be negative, as in `-25` or `(25)`.
- Rows for the same person, grant and month are added up before they're compared.
- Promises are compared from payroll's first month to its last. One that lies wholly outside those is listed in the memo.

### Months

| A month can be | Examples |
|-|-|
| Its name, or three letters or more of it, and a year | `October 2026`, `Oct 2026`, `Oct. 2026`, `Oct-2026`, `Oct-26` |
| Its number and a year | `2026-10`, `10/2026` |
| Any of its days, with the month before the day | `2026-10-31`, `10/31/2026` |

A year needs four digits, except after a name and a hyphen.

A range joins two months with `to`, `through`, a dash or a hyphen, as in `Oct 2026 through Dec 2026`, and can be ten years long at most. If both are in one year, the first can be just a name, as in `Oct-Dec 2026`. If the first has a hyphen of its own, a hyphen between them needs spaces, as in `2026-10 - 2026-12`.

A promise's range counts in full in each month that it touches. If payroll's names its days, it has to start on a 1st and end on a month's last day, or the row is unreadable.

### Separators and quotes

- Tabs, commas, semicolons or bars separate cells, but never inside quotes. As in CSV, a quote counts only at the start of a cell, so the one in `12" pipe` is ordinary text.
- A row is split as its heading is, if that gives the heading's number of cells. Otherwise it's split at its tabs, or else at its likeliest separator, so there a cell that holds one should be quoted. That second way also wins if both give the right number, and the heading's would leave a tab, semicolon or bar in the month.
- A **broken row** has a line break inside quotes. Each of its lines is unreadable, unless it's blank, and the reason gives the lines. None is taken for a heading, unless the whole row is a heading with just the same columns.
- A **stray quote** spoils only its own line, unless a later quote at the end of a cell closes it. The lines from one to the other are then a broken row, except where they have the wrong number of cells and the quotes are plainly in separate rows. A quote with text after it in its cell closes nothing.

### Headings

A **whole heading** has a title for the person, the grant, the month and the percent, in any order and among any others. It sets the columns until the next one. Where it has several titles of a kind, the first in this table is read, and the rest are ignored, even if a row's chosen cell is empty or bad.

| Column | Titles |
|-|-|
| The person | Person, Employee name, Name, Employee, Investigator |
| The grant | Grant, Award, Award number, Project, Fund, Account |
| The month | Month, Months, Period, Pay period, Date |
| A range's start | From, Start, Start date, First month |
| A range's end | To, End, End date, Last month |
| The promised list's percent | Promised, Committed, Percent, %, Share, Effort |
| Payroll's percent | Charged, Percent, %, Share, Effort |

A start and an end together can take the place of the month. Capitals, spacing and a percent sign beside a title don't matter, and Percentage and Pct count as Percent. A longer title that has Charged, Promised or Committed, along with %, percent, share or effort, counts as that word alone. So `Salary Charged %` beats `Effort %`, but `Amount Charged` doesn't count, and nor does a title with both lists' words.

A heading is **refused** in the cases below. The rows under it are then unreadable until the next whole heading, and the reason names the title.

- Its only percent columns belong to the other list. It's also refused if the other list's word, without this one's, is on the line above a title such as `%`.
- A column that would be read has the same title as another, as in `%, %` or `Charged, Percent charged`.
- Date would be the month, but another title has the word Start, Begin or End, or begins with From or To, or there are both First month and Last month. Only whole words count, so Vendor and Year To Date don't.

A **partly known heading**, such as `Staff, Grant, Month, Charged`, is an unreadable row, and leaves the columns where they were. It may also be a broken row, taken whole. The rows under it are still read, unless it's refused for one of these reasons:

- Its title over the percent column has only the other list's word, as `Committed time` does in payroll's.
- It has a known title and no month or figure, and the title over the percent column is broken over lines, or is one that this list doesn't read, such as Hours. An empty cell there doesn't count.
- It names the person, the grant or the percent in another column.
- It has Date over the month column, beside a start or an end, as above.

### Mirrors

- An **exact mirror** is one grant over and another under by the same amount. A **split** is one difference that equals all those left on the other side. A **near match** is two that are within 2 points, with the larger less than twice the smaller, and it corrects only the smaller amount. They're tried in that order, by their exact figures, and closer figures come first.
- A tie is flagged, and only its winner is offered. It goes to a grant whose dates allow it, then to the pair of the month before, then to the pair whose differences go on for the most months, and then by name.
- A mirror that's stopped still keeps its grants out of other corrections.

### Funds and moves

- Any name in the lists can be marked as a fund, under all of its spellings. A fund is never over or under, whatever was promised to it. Its rows are corrected even if the moves that touch them cancel out.
- Moves need a whole month. If a fund has a row in any other, in either list, that month's total is listed as unexplained.
- A person's fund for a month is the one that payroll charged most, and a tie goes by name, whatever its capitals. If none was charged above zero, it's the only fund that a readable row of either list names. If they name several, there's none.
- Each grant that differs and is in no mirror gets a move, in which its excess goes to the fund, or its shortfall comes from it. If the fund's pasted charge can't cover all the shortfalls that dates allow, none of those is offered, and their clue says why.
- No move is offered for a person whom no readable promise names, in any month, since the name may be misspelled.

### Grant dates

- Salary goes onto a grant only in a month that's wholly within its dates, so a grant with no dates takes nothing. A fund needs no dates, and any that it has limit only what goes onto it.
- A grant that's charged above zero in a month outside its dates counts as promised nothing there, so it's over by its whole charge. The ledger still shows the pasted promise, and both it and the memo give the date as the reason.
- Such a charge is never rounding, however small, and nor is what a near match leaves of it. That remainder is unexplained, with no further offer.

### All corrections

- Rounding, including what an accepted correction leaves, is in no correction, and a fund needn't cover it. It isn't unexplained, and a person with nothing else is charged as promised.
- If a grant's or a fund's payroll rows add up to less than zero, however slightly, nothing is offered for that person in that month, and the clue says that the list may hold only an adjustment. Other months keep the pairs that they would have had, even in a tie.
- Consecutive months **fold** into one sentence if they have the same names, the same figures and the same kind of correction. A move also needs the same reason, which is that its grant is over, under, or outside its dates. Folding stops wherever the dates begin or cease to allow the correction.
- If a change to the lists, the dates, the fund marks or these rules alters an accepted correction, it lapses and leaves the memo, and the page says so.

### Warnings

An offer has a warning in the ledger, accepted or not, if in any of its months it does one of these:

- It puts salary on a grant whose promise for that person adds up several rows. The warning names the lines that overlap in those months.
- It takes salary off a grant with no readable promise for that person, while the promised list has any unreadable row, whoever's it is. A month outside that grant's dates doesn't count, and a promise of 0 is a promise.

A warning is only advice, and isn't in the memo. A fund's side of a move gets none, and nor does a stopped correction.

### The ledger and the memo

- The ledger shows the pasted figures, with rounding in light type. If there's any rounding, the memo's opening says how it's treated.
- The Total row's difference is the sum of those above it, rounding included, and is in light type if it comes to nothing without the rounding. It's left out unless it equals that row's charged less its promised, which it often doesn't when there's a fund.
- A clue suggests a repeated row only for a grant that's over, and has several payroll rows.
- Lists gives the reasons for a list's first five unreadable rows, and the memo has them all.
- The memo has today's date, even if it's left open overnight.

### Private columns

The memo has nothing from a column that the page ignores, apart from its title. Lists and Every row show the whole line.

- For an unreadable row, the memo gives the list, the line and the reason, and quotes only the person, grant, month and percent. Start and end columns are both the month's.
- It quotes no cell if the row doesn't split into the expected columns, or its heading was refused. Where any column is ignored, that includes a row with an extra empty cell, or one that splits rightly only at a separator other than its heading's.
- It names no title from a line that isn't a whole heading and has a digit, since that may really be a row. Nor does it quote anything below a broken row that has a heading among its lines, until the next heading that's whole or is refused.

### Saved work

Work is kept only in the browser, with no export, and what earlier versions saved still opens. Clearing the lists removes the samples' dates and fund mark, and keeps yours. If saved work can't be read, the page opens on the samples, and says so until the next change is saved. The unread text then stays in the browser's storage, under `work.unread`.

## Limits that can mislead you

Each of these follows the rules, and can still give you a wrong offer or hide a mistake.

**In the lists**

- **Fractions pass as rounding.** If 0.3 means 30%, a promise of 0.3 and a charge of 0.5 are matched. Only Lists warns of fractions.
- **The wrong column can be read,** and the page doesn't say which it chose. Under `Staff, Investigator`, the investigator is the person, so everyone who works for her is added together. Under `Effort %, Salary %`, payroll's list reads Effort, and under `Effort %, Committed Cost Share`, the promise is the cost share.
- **The wrong month can be read.** An End column beside Month is ignored, so a promise counts for only its first month. A posting date under Date is still the month beside Ending, Thru or PeriodEnd.
- **Two people with one name are added together,** even beside a column of IDs. If their charges are swapped, every row is matched.
- **Two spellings are two names.** One grant that's spelled two ways, even by an invisible space, is an exact mirror of itself. `O’Wu` and `O'Wu` are two people, which leaves their rows open.
- **Half months are added up** if each has only a date or a month. Charges of 30 on October 15 and on October 31 count as 60.
- **A promise that's renewed in mid-month counts twice,** like one that's pasted twice. An offer onto it has a warning, but there's none if it hides an overcharge, or if only one of a month's several promises is unreadable.
- **One stray month in payroll widens the comparison for everyone.** If one July row is in October's list, every promise is compared from July on, and shows as under for the months between.
- **An inch mark can close a stray quote,** and the good rows between them are then unreadable. On the last line of a broken title, it can also hide that title from the heading below, which then isn't refused.

**In the offers**

- **A transfer that's posted late is offered back.** If payroll mends October's mistake with rows dated November, the page offers October's correction, and the reverse in November. Accepting only the first corrects it twice.
- **Rounded figures can hide a split.** If three grants are promised 33.33 each and one is charged 100, the split misses by 0.01, and the excess may be offered to a fund instead.
- **A part month can be charged in full.** A grant that ends on October 1 is charged as promised for all of October.
- **Capitals alone can make an acceptance lapse,** if a new row becomes the first to spell that name. The correction is offered again.
- **Pasting over the samples keeps their made-up dates and fund mark.** A real grant with a sample's name can then take salary, though you entered no dates. **Paste your own** and **Clear both** remove them, even if you've come to rely on that mark.

**In the memo and the browser**

- **A private cell can reach the memo,** since the page knows a cell only by its place. That can happen under a heading that the page doesn't know, or if a row is out of step with its heading, and can still be read or has just the expected number of cells. A row with no digit can also be taken for a heading, and one of its cells for a title.
- **A promise that wasn't compared is given only by its line and months,** so the memo's reader can't tell whose it is.
- **The printed memo clips its numbers from 100 on.** The sentences are whole.
- **A browser that's killed can lose the last minute of work.**

## What's proved, rule by rule

The proofs begin with the rows once they've been read, and end with the memo's items before they're put into words. So for every rule below, these are **only tested**:

- **Reading the lists.** That covers how a line is split, which lines are broken rows, headings or unreadable, which columns are read, what each cell says, and which spellings are one name.
- **Every sentence,** in the ledger and the memo, including the names, figures and months in it, and the clues.
- **The page.** That covers all that it draws, its buttons and forms, saving, several tabs at once, and copying, downloading and printing the memo.

In the table, a grant "differs" if it's off by more than rounding. The files are in site/src/rules, with the longer proofs in its proofs/ folder.

| Rule | Proved | Also only tested |
|-|-|-|
| The ledger's figures are the pasted ones. | Each is the sum of its list's rows for that person, grant and month. No month of a payroll row is left out, nor any compared month of a promise (align.stet, review.stet). | That no month before or after payroll's is compared. |
| The Total row's difference is shown only where it's charged less promised. | It's given just when the differences above it, rounding included, add up to that figure (sheet.stet). | |
| Every pasted row is matched, corrected, open or unreadable. | Each line that isn't blank or a heading gets one status, and the four counts add up. A readable row is open if none of its months was compared, if its grant still differs in one, or if it's a fund's and one isn't whole. Otherwise it's corrected if an accepted correction touches it, and matched if none does. A grant's row is matched only if the lists agree to within half a point (pasted.stet, accounting.stet, review.stet). | |
| A list never takes a figure from a column that's headed for the other list. | Under a heading row that the page has recognized, each figure is in a cell that isn't headed Charged, in the promised list, or Promised or Committed, in payroll's. That goes for longer titles too (pasted.stet). | Splitting a line into cells, and a title into words. The rows under a heading that takes two lines, or has a word that the page doesn't know. |
| A correction never changes a person's total for the month. | Whichever corrections are accepted, each month's total is the sum of that person's payroll rows (review.stet). | |
| A correction never moves a charge onto a grant outside its dates. | Salary moves onto a grant only if it has dates, and the whole month is within them. The same goes for a fund that has dates. Dates never stop a correction in a month that they allow, and the months that a grant is listed as able to take are right. Setting one name's dates or mark changes no other's (statement.stet, review.stet, grant_dates.stet, grants.stet). | |
| A correction settles real differences. | In each of its months, its grants differ by just the figures that it holds. Accepting an exact mirror settles both grants exactly. No choice of corrections moves a grant away from its promise, or past it. When a month is paired, a near match is within its limits, and a split's parts add up (mirrors.stet, statement.stet). | That splits and near matches keep their kind when months are folded. |
| Mirrored differences are found. | An exact mirror is proposed if the dates allow it, no third grant differs by the same amount, and the month has no charge below zero. If there's a tie, or the dates forbid it, then it or a flagged rival is either proposed or reported as stopped by dates (mirrors.stet, statement.stet). | **That splits and near matches are found.** Which pair wins a tie, and that just the ties are flagged. |
| Consecutive months with the same mistake are one sentence. | Two proposals for one person's same mistake always have a month between them. Folding invents no month, and loses no exact mirror (correction.stet, statement.stet). | That it loses no split or near match. |
| No correction touches a month with a charge below zero. | In each month of a correction, that person's payroll rows add up to zero or more for every grant and fund (statement.stet, review.stet). | That the other months keep their splits, near matches and ties. |
| A fund is never over or under, and takes or gives what no mirror explains. | A name counts as a fund just when it's marked, and is then in no mirror. A move uses a fund that was charged at least as much as any other that month, and settles its grant exactly. In a month that has a fund, one move is worked out for each grant that differs and is in no mirror. The shortfalls that dates allow get theirs only if the fund's pasted charge covers them all (roles.stet, fund_moves.stet, statement.stet). | **That a move is offered whenever it should be.** No claim says that a month gets its fund, or that the moves that were worked out reach the ledger. Which fund wins a tie, or is used if none was charged. |
| No correction takes a fund below zero. | Whichever corrections are accepted, a fund that they touch is left with zero or more. It's touched only in a whole month, and only for a person whom a readable promise names (review.stet). | |
| Half a point or less is rounding, and it hides nothing larger. | A difference is rounding just when it's that small and isn't on a grant that's charged outside its dates. A grant that's pasted with only rounding is in no correction, and a fund needn't cover it. Rounding leaves no row open and isn't listed as unexplained, and the memo mentions it just when there's some. Any larger difference that remains leaves its rows open, and the memo has an item for its exact size (sheet.stet, correction.stet, fund_moves.stet, accounting.stet, memo.stet). | |
| A charge in a month outside a grant's dates is never matched. | If a grant is charged above zero in such a month, none of that person's rows for the grant and month is matched. No other promise is set aside. Whichever corrections are accepted, if any salary is left there, those rows are open, and the memo has an item for the exact amount (roles.stet, review.stet, accounting.stet, memo.stet). | |
| An offer on a doubtful promise has a warning. | For each offer, the lines that are found are just those that add up with another in one of its months. Its promise is called possibly unreadable just when the rule above says so (doubts.stet). | That the ledger shows each warning beside its own offer, and that the memo doesn't. |
| Undoing one correction leaves the others standing. | Undo removes just that acceptance. What's proposed doesn't depend on what's accepted, and what a correction moves doesn't depend on the others. An acceptance stands just while its correction is proposed, and otherwise counts as lapsed (decisions.stet, statement.stet, correction.stet, review.stet). | |
| The memo has the accepted corrections, with the unexplained differences beneath. | It has an item for each correction that stands, each difference that remains, each month's total that leaves a fund's rows open, and each row that was unreadable or wholly outside the compared months. It has no other items (memo.stet, differences.stet). | Their order, that no difference is there twice, and the memo's date. |
| The memo has nothing from a column that the page ignores, apart from its title. | | **All of it.** Damaged exports that differ only in their ignored columns have to give the same memo (rules/privacy.tests). |

The proofs don't rule out a panic, or a calculation that never ends. No rule here holds only because the code checks its own answer. How the printed memo breaks into pages isn't tested, nor is its date just after the computer has slept.

## For programmers

    stet run --watch                  # serves the page as you edit it
    stet prove --thorough
    stet test --thorough --scripts    # some page tests need Chromium
    stet release                      # writes the site to site/dist

These are the steps from pasted text to the memo. Their files are in site/src/rules.

| Step | Where it is |
|-|-|
| 1. Judge each line. | `read_line` in pasted.stet gives the order, and calls steps 2 to 5. |
| 2. Split it into cells. | cells.stet and quotes.stet split one line, columns.stet fits it to its heading, and broken_rows.stet has quotes that span lines. |
| 3. Follow headings. | headings.stet judges them, by the words in titles.stet. |
| 4. Read a row's cells. | entries.stet does, with read_period.stet and share.stet. |
| 5. Or say why not. | reasons.stet has every reason, and privacy.stet decides what the memo may quote. |
| 6. Add up the rows. | align.stet makes a sheet for each person and month, and names.stet matches spellings. |
| 7. Apply dates and marks. | roles.stet does, and sheet.stet then gives each difference. |
| 8. Find corrections. | mirrors.stet and fund_moves.stet find each month's `Shift`s, correction.stet folds them, and doubts.stet finds their warnings. |
| 9. Apply the accepted ones. | statement.stet does it for one person, and review.stet for everyone. |
| 10. Say what's left. | accounting.stet gives each row its status, and differences.stet finds what's unexplained. |
| 11. Write the memo. | memo.stet does, with the sentences in wording.stet. |

In site/src, desk.stet has the saved work, place.stet has which part is open, views/ draws them, and samples/ has the made-up quarter.

A file's tests are beside it. Those that follow one subject through the whole page are in site/src, such as funds.tests, and readme.tests does the quarter above. Tests with random lists compare the code with slow, plain models that call none of it (rules/plain_*.tests). The longest, in rules/memo.tests, goes from pasted text to the memo's text, and checks it after each acceptance and undo. Most clues are checked by examples alone.

### Stet's parts

It uses the look, tabs, dialog, toasts, icons, uploads, code_view's field for the lists, and data_table for the grants, the rows and the ledger's pages. It leaves these:

- **data_table, for the ledger's figures.** Its columns are a record's fields, under one row of headings. Each person's table has headings on two levels, a total, and arrows between rows that sorting would break.
- **diff_view.** It compares lines of text, and these lists are compared by their sums.
- **panes.** They fill a parent of fixed size, and this page scrolls and stacks as a document does.
