# Reviews

## 2027-01-08, at 742b32c

One small bug was found, in how a tree is drawn. No verdict, counterexample or safe rewrite was wrong.

### Bug

**A text with a line break is drawn on the tree as another text.**

- **Input:** In the sandbox, make a table of `status` (text), and type the original `status = 'inreview'`. In Type SQL for the rewrite, put a line break between `in` and `review`, as a stray Enter or a paste of wrapped SQL would.
- **Right answer:** The tree shows the text that's being judged, or Type SQL refuses it. SPEC.md has the marks on the two trees explain the counterexample, and README.md says that texts match exactly.
- **What it did:** Both trees read `status = 'inreview'`, and for the same row one is marked FALSE and the other TRUE. Typing `'inreview'` over the rewrite's field and pressing Enter changes nothing, so it stays "Not equivalent". The verdict itself is right, and the break does show in the SQL under the tree.

### For the owner to decide

Each of these was seen. README.md names the gaps behind 1, 3, 4 and 5.

1. **A page from before Edit table changes what the sandbox says, with no notice in the newer tab.** With a table of `age` (whole), write `age > 3` and `age >= 4`. Then edit any exercise in a tab that still runs b4405de. The sandbox becomes `price > 0.03` and `price >= 0.04`, on the shop's table. If a filter has a text, the sandbox starts afresh instead. README.md said only that the table is dropped. This matters only if that version may still be open somewhere.
2. **An open Edit table takes back another tab's change to the table.** Open it in tab A. In tab B, make `rating` NOT NULL. In A, rename `stock`, and use the table. The NOT NULL is gone in both tabs with no notice, so `price > 10` and `price > 10 AND rating IS NOT NULL` are no longer equivalent. Only A's Undo brings it back. Should the dialog say that the table has changed?
3. **From original, and Restart in an exercise, clear every step without asking.** After a reload there's no Undo, so the steps are gone for good. Should they ask, as the sandbox's Restart does?
4. **One tab's save can replace another's.** An edit in a tab that missed a save replaced that work, until Undo. And when a script edited two different exercises in two tabs at the same instant, one edit was lost in 18 of 20 tries. A student's hands are unlikely to do that.
5. **Saved text that's cut short just before its ticks loses them all,** even for exercises whose solved work is read back. The notice says only that part of the work couldn't be read.
6. **Ctrl+Z just after Enter in a constant's field undoes only the typing.** The field shows the old constant while the verdict is still for the new one, and leaving the field counts as a new edit. Should it be the page's Undo there?

### What was tried

All of it was on the built page, in Chromium.

- **771 random tables and pairs of filters,** with rules, nine-digit numbers, NULL constants, and texts that look like SQL, links or saved work. The verdict, its row and how many values that misses, "depends on the table's rules", the marks on both trees, tiles of the map and about 3,000 previewed rewrites all agreed with SQLite.
- **Combining,** in those filters' menus, against a model that asks SQLite which test can stand for a pair. It agreed on about 450 groups that combine, and offered nothing on the rest.
- **Layout** of about 600 of those pairs, of up to three levels, at 360 and 1280 px, and of every exercise at 360 px. No mark, field or menu ran off.
- **Tables:** swapping two names, changing decimals, removing a column and adding it again, starting afresh and undoing that. The steps' titles followed. A page from before combining left a stale title, and cost no work.
- **Type SQL:** comments, quotes, emoji, 5,000 parentheses, an IN of 20,000 values and numbers past the limit.
- **Saved work:** damage to one exercise and to the sandbox's table, full storage, two tabs, a link opened twice or cut short, and replacing work and getting it back.
- **Speed:** with 16 tests a side and 104,976 sample rows, an edit took under 0.1 s. With 100 steps of that size, an edit to the original took 0.4 s.

## 2027-01-08, a second review, at 3bf274f

No new bug was found. The code is as it was for the review above, whose bug is still there. That review checked the answers, so this one tried the controls and the browser round them.

### For the owner to decide

1. **A pasted no-break space makes two texts that look alike everywhere.** With a text column `s`, type the original `s = 'in review'`, and the same as the rewrite with U+00A0 for the text's space. The verdict, "Not equivalent", is right, since texts match exactly. But the trees, the SQL, the steps, the number line and the map all draw the two alike, one TRUE and one FALSE. Unlike the line break above, nothing on the page shows the difference. Outside a text, Type SQL refuses that space: in `s = 'a'`, one after the `s` gets "Expected a comparison such as >". Should it be shown in a text, and read as a space elsewhere?
2. **Every folder of a site shares one place for saved work.** Two copies of the lab in different folders showed the same work. And when another page of the site had stored something as `notebook`, the lab said that its saved work couldn't be read, and overwrote it at the first edit. This matters only on a shared site.
3. **A browser's translation may turn a test into FALSE.** No translator could be run here, so this was only imitated: a script changed the words of the column menu's `rating` to `calificación`. Picking it then turned `price > 1` into `FALSE`. Should the filters be kept from translation?
4. **A counterexample can be negative where an ordinary value would do.** `price < 0.99` against `FALSE` shows a price of -0.01, and the number line has nothing from 0 to 0.98. README.md allows negative values, but a student may dismiss that row.
5. **A text with several apostrophes is cut short in its field.** `'o''brien''s o''reilly''s'` has 20 characters, and is drawn as `'o''brien''s o''reilly…`, even at 1280 px. The SQL under the tree has all of it.

### What was tried

All of it was on the released page, in Chromium.

- **73 random sessions, about 5,000 actions,** of menus and fields by keyboard, table changes, picked rows, Undo and Redo. Each test's fields always matched the test, one tile was always marked, Undo and Redo gave back each earlier state, and a reload gave the last. Nothing panicked. Six sessions at 360 px stopped early, because notices covered the buttons of Edit table. Those go after five seconds.
- **Doing it twice:** double clicks on menu items, Restart and Use this table, and Enter twice on swapped names. Each change was made once. Ctrl+Z did nothing behind Edit table, Restart's question or the primer.
- **Back and Forward,** with and without the browser's page cache, after a link or another tab had changed the work. The page always showed the newest work.
- **Links from a folder,** from `index.html` and from a folder named `my láb #1`, with `&`, `+`, `%` and `#` in a text.
- **Storage blocked by the browser.** The lab says that it can't save, and goes on working, with Undo.
- **Odd texts** through a link and a reload: control characters, backslashes, `__proto__` and 20 four-byte letters.
- **Layout:** every exercise and the ticket's case 7 at each 10 px from 320 to 1920, with no sideways scrolling. Every item of the longest menus could be reached, on a phone either way up, and so could every control of an 8-level tree. Dark mode and forced colors were readable.
- **All eight exercises** were solved at 360 px by their hints, and the ticket's case 3 by touch.
