# Promised Effort, Charged Salary

A page that compares the time people promised to research grants with what payroll charged, and finds salary that landed on the wrong grant. It has no server, and what you paste stays in your browser. It's written in Stet, whose pages are experimental, and has been tried only in Chromium.

## Using it

It opens on a made-up quarter. For your own, choose **Paste your own**.

1. **Lists.** Paste what was promised and what was charged, or open CSV files. A row is a person, a grant, a month or a range of months, and a percent: `Ada Lovelace, NSF Engines, Oct–Dec 2026, 25`. Under a heading row, the columns can come in any order. The page asks before a file replaces a list of your own.
2. **Grant dates.** Enter the first and last day of each grant that salary may move onto, and mark the names that are department funds. Dates and marks are kept for next quarter.
3. **Ledger.** Read each person's months, and accept the corrections in the margin that you believe.
4. **Every row** shows what became of each row, and links back to its line.
5. **Memo.** Copy, download or print the corrections, with the unexplained differences beneath.

## How it decides

### Headings

- Under a heading row, each list reads one **percent column**. The promised list takes the first that it has of Promised, Committed, Percent, %, Share and Effort. Payroll's takes the first of Charged, Percent, %, Share and Effort. Percentage and Pct count as Percent, in every rule here. Capitals, a percent sign beside the heading and the order of the columns don't matter. The other percent columns are ignored, and a row whose chosen cell is empty or bad is unreadable.
- A **longer title** that has Charged, Promised or Committed together with %, percent, share or effort counts as that word alone, in every rule here. So `Salary Charged %` beats `Effort %`. `Amount Charged` doesn't count, nor does a title with both lists' words.
- If a heading's only percent columns belong to the other list, each row under it is unreadable, until the next heading. The reason names the column, and says that the rows may belong in the other list.
- If a column that a list would read has the same heading as another, as with `%, %` or `Charged, Percent charged`, the rows under it are unreadable until one is renamed.
- **Date** is the month only if there's no other month column. Its rows are then unreadable if another title has the word Start, Begin or End, or begins with the word From or To, or if there are both First month and Last month. The reason names that title, and says to rename what shouldn't be read. Only those whole words count, so Vendor and Year To Date don't, but nor do Ending, Thru or PeriodEnd, and beside those a posting date is still read as the month. Beside Month or Period, all such columns are ignored.
- A heading row has to name the person, grant, month and percent in words that the page knows. One that doesn't, such as `Staff, Grant, Month, Charged`, is an unreadable row, and the columns stay where they were. But the rows under it are unreadable too, until the next whole heading, in each of these cases:
  - Its title over the percent column has the other list's word, as `Committed time` does in payroll's. That also goes for such a title on the line above a heading such as `%`.
  - It has a known title and no month or figure, and its title over the percent column isn't one that this list reads, such as Hours or FTE. The reason names that title. A title that's broken over lines is never read, whatever its words.
  - It names the person, the grant or the percent in another column.
  - It has Date over the month column, beside a start or an end, as above.
- Otherwise the rows are read, as they are under a line with no known title at all, or with nothing over the percent column.

### Rows

- Tabs, commas, semicolons or bars **separate cells**, but never inside quotes. A row is split as its heading is, if that gives it the heading's number of cells. Otherwise, or with no heading, it's split at its tabs, or else at its likeliest separator, so there a cell that holds one should be quoted. It's also split that way if that gives the right number too, and the heading's way would leave a tab, semicolon or bar in its month.
- As in CSV, a quote counts only at the start of a cell. One in the middle, as in `12" pipe`, is ordinary text.
- Every line of a row that's **broken inside quotes** is unreadable, with a reason that says to put it on one line. A blank line in it is still blank. No line of it is taken for a heading, unless the whole is a heading with just the same columns. Taken whole, it can stop the rows below as a partly known heading does.
- A **stray quote** spoils only its own line. The limit is that a later quote at the end of a cell, such as an inch mark, may close it. The lines from one to the other then count as a broken row if together they have the expected number of cells. With the wrong number they still do, unless the quotes are plainly in separate rows, as when the first has swallowed its own row's separators. The reason gives those lines. And a broken cell whose closing quote has text after it isn't valid CSV, so it's taken for a stray.
- In payroll's list, a **range** that names its first day has to start on a 1st, and one that names its last day has to end on a month's last. Otherwise the row is unreadable, since shares are for whole months. A promise's range counts in full in each month that it touches.
- A single date stands for its month, so two half months that each have only a date, or a Month column, are still added up. A date with slashes has its month first.
- Rows for the same person, grant and month are added up. Shares are rounded to two decimals, however many follow the point. A decimal comma takes at most two.
- Headings and blank lines aren't rows. A line whose cells are all empty is blank.
- Promises are compared from payroll's first month to its last. One that lies wholly outside those is open, and is listed in the memo.

### Rounding

- A grant's difference of **half a point or less** in a month, over or under, is rounding. The limit is fixed, and applies once the rows are added up. The same goes for what remains after an accepted correction, such as a near match.
- Rounding is in no mirror, split, near match or move, and a fund needn't cover it. It leaves no row open, and isn't listed as unexplained. A person with nothing else is charged as promised.
- A charge in a month wholly outside its grant's dates is never rounding, however small, and nor is what a near match leaves of it. That remainder is open and in the memo, with no further offer. This needs the grant's dates to have been entered, and doesn't go for a part month, a fund, or rows that add up to less than zero, which leave no salary on the grant.
- Larger differences are paired, moved and folded by their exact figures. Rounding doesn't widen what counts as a whole month, or as a charge below zero.
- The ledger shows the pasted figures, with a rounding difference in light type. If there's any rounding, the memo's opening says how it's treated.

### The ledger's Total row

Its difference is the sum of the differences above it, rounding included, and is in light type if it comes to nothing without the rounding. It's shown only where it equals the row's charged less its promised. Otherwise the cell is empty, as it often is with a fund, or with a promise that's set aside.

### Corrections and the memo

- An **exact mirror** is one grant over and another under by the same amount. A **split** is one difference that equals all those left on the other side. A **near match** is two that are within 2 points, with the larger less than twice the smaller. It moves the smaller, and leaves the rest open. They're tried in that order, and closer figures come first. A tie is flagged, and goes to a grant whose dates allow it, then to the pair of the month before, then to the pair whose differences go on for the most months, and then by name.
- She can accept only the winner of a tie. A mirror that dates stop still keeps its grants from other matches.
- If a grant's or a fund's payroll rows add up to **less than zero** in a person's month, nothing is proposed for that person in that month. Its differences, apart from rounding, stay open, with the clue that the list may hold only an adjustment. Other months keep the pairs that they would have had, even in a tie. A transfer that leaves every grant at zero or more is compared as usual.
- Two months have the **same mistake** if the same two grants are over and under by the same amounts, in the same kind of match. A run is cut where the dates of the grant that's under begin or end. A mirror's isn't cut by those of the grant that's over.
- A share is for a whole month, so a grant can't take a month in which it starts late or ends early. A grant with no dates takes nothing.
- A grant that's charged above zero in a month **wholly outside its dates** counts as promised nothing there, so it's over by its whole charge. The ledger still shows the pasted promise, and the ledger and the memo give the grant's date as the reason. That doesn't go for a part month, or a grant with no dates.
- A repeat is suggested only for a grant that's over, and has several payroll rows.
- If a change to the lists, the dates, the fund marks or these rules alters an accepted correction, it leaves the memo, and the page says so.
- The memo has today's date, even if it's left open overnight.

### Warnings

An offer of any kind has a warning beside it in the ledger, accepted or not, if in any of its months:

- It moves salary onto a grant whose promise for that person **adds up several rows.** The warning names the lines that overlap in those months.
- It takes salary off a grant with **no readable promise** for that person, while the promised list has any unreadable row, whoever's it is. A month wholly outside that grant's dates doesn't count, and a promise of 0 is a promise.

A warning changes no offer, isn't in the memo, and never makes an acceptance lapse. A fund isn't a grant, so its side of a move gets none, and nor does a correction that dates stop. There's also none if only one of a grant's several promises for a month is unreadable, or if a doubled promise hides an overcharge.

### Private columns

- For an **unreadable row**, the memo gives the list, the line and the reason, and only the person, grant, month and percent cells. Start and end columns are both the month's. Lists and Every row show the whole line.
- It quotes no cell if the row doesn't split into the expected columns, or its heading was refused. Where any column is ignored, even an extra empty cell counts as the wrong number, since a stray comma may have moved the cells along. So does a row that splits rightly only at a separator other than its heading's.
- A reason may name a column's title. But if the title's line isn't a whole heading and has a digit, it may really be a row, so the memo names no title. Nor does it quote anything below a broken row that has a heading among its lines, until the next heading.
- The limit is that **the page knows a cell only by its place.** If a private cell lands in a column that's read, and the row can still be read or has just the expected number of cells, it can reach the memo. That can happen under a heading that the page doesn't know, or when a row is out of step with its heading. A row with no digit at all can also be taken for a heading, and one of its cells for a title.

### Department funds

- Any name in the lists can be **marked** as a department fund, under all of its spellings. A fund needs no dates, and any that it has only limit what moves onto it. The samples' own mark goes when the lists are cleared, as their dates do, but hers stays.
- A fund is **never over or under**, whatever was promised to it, and is in no mirror, split or near match. Its rows are corrected if an accepted correction touches it in one of their months, even if the moves cancel out, and otherwise matched.
- A person's month is **whole** if payroll adds up to 100, give or take 0.1, with no grant or fund below zero. Otherwise nothing moves to or from a fund. If a fund has a row in such a month, in either list, that row stays open, and the ledger and the memo give the month's total as unexplained.
- A person's **fund for a month** is the one that payroll charged most. A tie goes by name, whatever its capitals. If none was charged above zero, it's the only fund that a readable row of either list names. If they name several, there's none.
- Grants are paired first. Then each grant that differs and is in no match, offered or stopped, gets a **move**: its excess goes to the fund, or its shortfall comes from it. If the fund's pasted charge can't cover all the shortfalls that dates allow, none of those is offered, and their clue says why. Dates stop a move as they stop a mirror.
- Consecutive months fold if they have the same move for the same reason, which is that the grant is over, under, or outside its dates. The fund's own charge doesn't matter.
- No move is offered for a person whom no readable promise names, in any month, since the name may be misspelled.

### Saved work

Work that was saved before there were funds opens with nothing marked. Work is kept only in the browser, with no export, and a browser that's killed can lose the last minute of it. If saved work can't be read, the page opens on the samples, and says so until the next change is saved. The unread text then stays in the browser's storage, under `work.unread`.

## The rules, and what's proved

The proofs begin with the rows once they've been read, and end with the memo's items before they're put into words. So for every rule below, these are **only tested**:

- **Reading the lists.** That covers how a line is split, which lines are broken rows, headings or unreadable, which columns hold the person, the grant, the month and the percent, what each cell says, and which spellings are one name. A misread row can give a wrong correction that keeps every proved rule.
- **Every sentence,** in the ledger and the memo, including the names, figures and months in it, and the clues.
- **The page.** That covers all that it draws, its buttons and forms, saving, several tabs at once, and copying, downloading and printing the memo.

In the table, a grant "differs" if it's off by more than rounding. A grant that's charged in a month wholly outside its dates counts as promised nothing there. The files are in site/src/rules, with the longer proofs in its proofs/ folder.

| Rule | Proved | Also only tested |
|-|-|-|
| The ledger's figures are the pasted ones. | Each is the sum of its list's rows for that person, grant and month. No month of a payroll row is left out, nor any compared month of a promise (align.stet, review.stet). | That no month before or after payroll's is compared. |
| A correction never changes a person's total for the month. | Whichever corrections are accepted, each month's total is the sum of that person's payroll rows (review.stet). | |
| The Total row's difference is shown only where it's charged less promised. | It's given just when the differences above it, rounding included, add up to that figure (sheet.stet). | |
| Half a point or less is rounding. | A difference is rounding just when it's that small, apart from a charge outside its grant's dates, or what's left of one. A grant that's pasted with only rounding is in no correction, and a fund needn't cover it. Rounding leaves no row open and isn't listed as unexplained. The memo's opening has its sentence on rounding just when there's some (sheet.stet, correction.stet, fund_moves.stet, accounting.stet, memo.stet). | |
| Rounding hides nothing larger. | If a grant is more than half a point from its promise after the accepted corrections, its rows for that month are open, and the memo has an item for its exact difference (accounting.stet, memo.stet). | |
| Salary that's left on a grant in a month wholly outside its dates is open and in the memo. | Whichever corrections are accepted, if any amount above zero is left there, that person's rows for the grant and month are open, and the memo has an item for the exact amount. This needs the grant's dates to have been entered (review.stet, accounting.stet, memo.stet). | |
| A correction never moves a charge onto a grant outside its dates. | Salary moves onto a grant only if it has dates, and the whole month is within them. The same goes for a fund that has dates. Dates never stop a correction in a month that they allow, and the months that a grant is listed as able to take are right. Setting one name's dates or mark changes no other's (statement.stet, review.stet, grant_dates.stet, grants.stet). | |
| No correction touches a month with a charge below zero. | In each month of a correction, that person's payroll rows add up to zero or more for every grant and fund (statement.stet, review.stet). | That the other months keep their splits, near matches and ties. |
| No correction takes a fund below zero. | Whichever corrections are accepted, a fund that they touch is left with zero or more. It's touched only in a whole month, and only for a person whom a readable promise names (review.stet). | |
| A fund is never over or under, and takes or gives what no mirror explains. | A name counts as a fund just when it's marked, and is then in no mirror, split or near match. A move uses a fund that was charged at least as much as any other that month, and settles its grant exactly. In a month that has a fund, one move is worked out for each grant that differs and is in no match. The shortfalls that dates allow get theirs only if the fund's pasted charge covers them all (roles.stet, fund_moves.stet, statement.stet). | **That a move is offered whenever it should be.** No claim says that a month gets its fund, or that the moves that were worked out reach the ledger. Which fund wins a tie, or is used if none was charged. |
| A charge outside a grant's dates is never matched. | If a grant is charged above zero in a month wholly outside its dates, none of that person's rows for that grant and month is matched. No other promise is set aside. This needs the grant's dates to have been entered (roles.stet, review.stet). | |
| Lists with no fund, no charge outside a grant's dates and no rounding aren't affected by those rules. | In such lists, each difference is simply charged less promised, and nothing moves to or from a fund (sheet.stet, roles.stet, fund_moves.stet). | That they get the same corrections and counts as before those rules were added. |
| Mirrored differences are found. | An exact mirror is proposed if the dates allow it, no third grant differs by the same amount, and the month has no charge below zero. If there's a tie, or the dates forbid it, then it or a flagged rival is either proposed or reported as stopped by dates (mirrors.stet, statement.stet). | **That splits and near matches are found.** Which pair wins a tie, and that just the ties are flagged. |
| A correction settles real differences. | In each of its months, its grants differ by just the figures that it holds. Accepting an exact mirror settles both grants exactly. No choice of corrections moves a grant away from its promise, or past it. When a month is paired, a near match is within its limits, and a split's parts add up (mirrors.stet, statement.stet). | That splits and near matches keep their kind when months are folded. |
| Consecutive months with the same mistake are one sentence. | Two proposals for one person's same mistake always have a month between them. Folding invents no month, and loses no exact mirror (correction.stet, statement.stet). | That it loses no split or near match. |
| Every pasted row is matched, corrected, open or unreadable. | Each line that isn't blank or a heading gets one status, and the four counts add up. A readable row is open if none of its months was compared, if its grant still differs in one, or if it's a fund's and one isn't whole. Otherwise it's corrected if an accepted correction touches it, and matched if none does. A grant's row is matched only if the lists agree to within half a point (pasted.stet, accounting.stet, review.stet). | |
| A list never takes a figure from a column that's headed for the other list. | Under a heading row that the page has recognized, each figure is in a cell that isn't headed Charged, in the promised list, or Promised or Committed, in payroll's. That goes for longer titles too (pasted.stet). | Splitting a line into cells, and a title into words. The rows under a heading that takes two lines, or has a word that the page doesn't know. |
| An offer on a doubtful promise has a warning. | For each offer, the lines that are found are just those that add up with another in one of its months. Its promise is called possibly unreadable just when the rule above says so (doubts.stet). | That the ledger shows each warning beside its own offer, and that the memo doesn't. |
| Undoing one correction leaves the others standing. | Undo removes just that acceptance. What's proposed doesn't depend on what's accepted, and what a correction moves doesn't depend on the others. An acceptance stands just while its correction is proposed, and otherwise counts as lapsed (decisions.stet, statement.stet, correction.stet, review.stet). | |
| The memo has the accepted corrections, with the unexplained differences beneath. | It has an item for each correction that stands, each difference that remains, each month's total that leaves a fund's rows open, and each row that was unreadable or wholly outside the compared months. It has no other items (memo.stet, differences.stet). | Their order, that no difference is there twice, and the memo's date. |
| The memo has nothing from a column that the page ignores, apart from its title. | | **All of it.** Damaged exports that differ only in their ignored columns have to give the same memo (rules/privacy.tests). |

The proofs don't rule out a panic, or a calculation that never ends. No rule here holds only because the code checks its own answer. How the printed memo breaks into pages isn't tested, nor is its date just after the computer has slept.

Tests with random lists compare the code with slow, plain models that call none of it (plain_*.tests). The longest, in memo.tests, goes from pasted text to the memo's text, with and without funds, and checks it after each acceptance and undo. Most of the clues beneath the unexplained differences are checked by examples alone.

## Stet's parts

It uses the look, tabs, dialog, toasts, icons, uploads, code_view's field for the lists, and data_table for the grants, the rows and the ledger's pages. It leaves these:

- **data_table, for the ledger's figures.** Its columns are a record's fields, under one row of headings. Each person's table has headings on two levels, a total, and arrows between rows that sorting would break.
- **diff_view.** It compares lines of text, and these lists are compared by their sums.
- **panes.** They fill a parent of fixed size, and this page scrolls and stacks as a document does.

## Working on it

    stet run --watch                  # serves the page, and needs Node 22.15 or later
    stet prove --thorough
    stet test --thorough --scripts    # some page tests need Chromium
    stet release                      # writes the site to site/dist

In site/src, desk.stet has the saved state, place.stet has which part is open, views/ draws them, and samples/ has the made-up quarter.
