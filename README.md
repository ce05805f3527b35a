# Promised Effort, Charged Salary

A page that compares the time people promised to research grants with what payroll charged, and finds salary that landed on the wrong grant. It has no server, and what you paste stays in your browser. It's written in Stet, whose pages are experimental, and has been tried only in Chromium.

## Using it

It opens on a made-up quarter. For your own, choose **Paste your own**.

1. **Lists.** Paste what was promised and what was charged, or open CSV files. A row is a person, a grant, a month or a range of months, and a percent: `Ada Lovelace, NSF Engines, Oct–Dec 2026, 25`. Under a heading row, the columns can come in any order.
2. **Grant dates.** Enter the first and last day of each grant that salary may move onto. They're kept for next quarter.
3. **Ledger.** Read each person's months, and accept the corrections in the margin that you believe.
4. **Every row** shows what became of each row, and links back to its line.
5. **Memo.** Copy, download or print the corrections, with the unexplained differences beneath.

## How it decides

- Under a heading row, each list reads one **percent column**. The promised list takes the first that it has of Promised, Committed, Percent, %, Share and Effort. Payroll's takes the first of Charged, Percent, %, Share and Effort. Capitals, a percent sign beside the heading and the order of the columns don't matter. The other percent columns are ignored, and a row whose chosen cell is empty or bad is unreadable.
- If a heading's only percent columns belong to the other list, each row under it is unreadable, until the next heading. The reason names the column, and says that the rows may belong in the other list.
- A heading row has to name the person, grant, month and percent in words that the page knows. One that doesn't, such as `Staff, Grant, Month, Charged`, is an unreadable row, and the columns stay where they were. But if it has the other list's heading over the percent column, the rows under it are unreadable too, until the next heading.
- An **exact mirror** is one grant over and another under by the same amount. A **split** is one difference that equals all those left on the other side. A **near match** is two that are within 2 points, with the larger less than twice the smaller. It moves the smaller, and leaves the rest open. They're tried in that order, and closer figures come first. A tie is flagged, and goes to a grant whose dates allow it, then to the pair of the month before, and then by name.
- A share is for a whole month, so a grant can't take a month in which it starts late or ends early. A grant with no dates takes nothing. Dates only limit corrections: a charge that equals its promise is matched, even after its grant has ended.
- Promises are compared from payroll's first month to its last. One that lies wholly outside those is open, and is listed in the memo.
- Rows for the same person, grant and month are added up. Shares are rounded to two decimals. A date with slashes has its month first. Blank lines and headings aren't rows.
- If a change to the lists or dates alters an accepted correction, it leaves the memo, and the page says so.

## The rules, and what's proved

The rules are in site/src/rules. The proofs cover calls that return, and don't rule out a panic.

| Rule | Proved | Only tested |
|-|-|-|
| A correction never changes a person's total for the month. | Whichever corrections are accepted, each month's total is what it was before them (statement.stet). | Adding up the pasted rows into those months. |
| It never moves a charge onto a grant outside its dates. | A correction is proposed, and a grant's charge goes up, only if the grant has dates and every day of the month is within them (statement.stet, grant_dates.stet). | Entering the dates, and finding them by the grant's name. That a month within the dates is allowed. |
| Every pasted row is matched, corrected, open or unreadable. | Reading a list keeps every line. Each that isn't blank or a heading gets one status, and the four counts add up. A row is matched or corrected only if ledger lines were found for it, and none still differs (pasted.stet, accounting.stet). | Reading cells, recognizing headings, matching names, and finding a row's ledger lines. |
| A list never takes a figure from a column that's headed for the other list. | Under a heading row, each figure that's read is in a cell of its row that isn't headed Charged, in the promised list, or Promised or Committed, in payroll's (pasted.stet). | Splitting a line into cells, and recognizing a heading row and its spellings. That a list reads its first choice of column, and the reason that's given when it has none. The rows under a heading with a word that the page doesn't know. |
| Undoing one correction leaves the others standing. | Undo removes just that acceptance. Proposals don't depend on acceptances, and what a correction does to a grant doesn't depend on the others (decisions.stet, statement.stet, correction.stet). | The buttons, and saving. |
| Consecutive months with the same mistake are one sentence. | Folding neither loses a month nor invents one (runs.stet). | That runs are as long as they can be, and the sentences. |

These are also only tested: which differences are paired, that no choice of corrections pushes a grant past its promise, that every remaining difference is listed, the memo's text, and what the page draws. Printing isn't tested.

## Stet's parts

It uses the look, tabs, dialog, toasts, icons, uploads, code_view's field for the lists, and data_table for the grants, the rows and the ledger's pages. It leaves these:

- **data_table, for the ledger's figures.** Its columns are a record's fields, under one row of headings. Each person's table has headings on two levels, a total, and arrows between rows that sorting would break.
- **diff_view.** It compares lines of text, and these lists are compared by their sums.
- **panes.** They fill a parent of fixed size, and this page scrolls and stacks as a document does.

## Working on it

    stet run --watch                  # serves the page, and needs Node 22.15 or later
    stet prove --thorough
    stet test --thorough --scripts    # some page tests need Chromium
    stet release                      # writes the site to site/dist

In site/src, desk.stet has the saved state, place.stet has which part is open, views/ draws them, and samples/ has the made-up quarter.
