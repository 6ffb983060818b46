# Reviews

## 2027-01-09, of 8ab64ad

**No bug was found.** Three gaps that README.md names could mislead an engineer, and are below.

### What was tried

- **The sweep's answers,** against a separate model that tries every fate and any number of cuts.
  That was 5,371 small scripts, with six procedures each, and many had values that a tear leaves
  whole or turns into another real value. All 1.2 million squares agreed, and none needed a third
  cut. Points with more than seven waiting writes were left out.
- **The sweep's time,** on 9,595 scripts of five updates, mostly of values from 0xFFFF0000 up, with
  several flushes skipped, and then by mutating the slowest. No point took over about 50 ms. These
  two checks ran the page's rules in a native build. In Chromium, a script of the largest size was
  swept in 5 to 8 seconds with five flushes skipped, at each size of journal.
- **The built page, in Chromium.** The ticket's script gave the values, outcomes and counts of cases
  1 to 5. With one page, all 406 squares of its two orders replayed to their own verdicts, and no
  step of those replays showed a value in the wrong base. The longest names and values fit 320 px.
- **The editor:** reloading, undoing, using and deleting scripts in two tabs, and full storage,
  which the page warns of. Odd text included a byte order mark, emoji, markup and a 200 KB comment.
- **The table of failures,** with a filter or a later page chosen while the procedure changes.

### For the owner to decide

1. **Undoing an acknowledged update passes, if the next update would have put the values back.**

       locked = 0
       update Lock
         locked = 1
       update Unlock
         locked = 0

   Choose one page, skip the erased records' flush, and cut after step 15. Lose the record's erase,
   and land the other two. Recovery undoes update 1, which was acknowledged, before update 2 has
   written anything. The page says "Update 2 is wholly applied", with all four ticks. The sweep says
   that skipping this flush, or the close mark's, breaks no rule: "Recovery makes up for it." If
   Unlock sets 2, each of those rows fails at one point. The values are an allowed state, so this
   follows README.md, but an engineer could drop a flush that's needed. Should it count as a
   failure, or at least not be put down to recovery?

2. **Values from 0xFFFF0000 up can't be torn, so a needed flush can look spare.**

       flags = 0xFFFFFFFF
       update Clear a flag
         flags = 0xFFFFFFFE

   Under "Store, then mark", the sweep says that skipping the records' flush, or the restored
   settings', breaks no rule: "Recovery makes up for it." With 0x7FFFFFFF and 0x7FFFFFFE, those rows
   fail at 1 and 8 of 11 points. It's the model's tear that spares the first script, and the page
   doesn't say so. Should it warn of such values, or tear them in another way?

3. **A square can be milder than what two cuts do there.** In "Firmware swap", skip the commit
   mark's flush and the restored settings'. Step 7's square says "An acknowledged update is lost".
   Cut there and land the mark, cut again after recovery step 7, lose `boot_bank` and land the rest.
   That ends with "An update is half applied". The sweep's introduction gives this rule.

Also noticed: `#` starts a comment even in a title, which neither the editor's hint nor README.md
says. So "update Load key #1" and "update Load key #2" are both shown as "Load key".

## 2027-01-09, a second look, of 1d1909d

**No bug was found.** The code is the same as above. All of this ran the built page in Chromium.

### What was tried

- **The bench,** against a separate model, over 9,444 random moves on 69 scripts: steps, Back, up to
  eight cuts, changing an earlier cut's fates, and every switch. After each, storage, the journal's
  bytes, memory, the cache and the story's heading agreed. Play and 151 cuts in a row worked too.
- **The sweep as the browser runs it,** with the procedure changed while it worked. On 98 small
  scripts, all 17,534 squares with up to six waiting writes agreed with that model. Five updates
  that repeat, toggle or change nothing were swept in 3 to 8 seconds, with five flushes skipped.
- **The ticket's "same map as today",** against a build of 4ab442d. On 70 scripts of up to the
  largest size, all 19,419 squares had the same step, verdict and number of cuts.
- **The editor,** over 945 random moves, with Tab, cut, paste, redo and Japanese input. Nothing was
  lost. Also odd numbers such as 2^64 + 1 and `0x+5`, a setting named `update`, and 1,000 scripts.
- **The browser:** damaged or blocked storage, plain HTTP, coming back to the page, and killing it.
- **The rest of the page:** the keys inside dialogs and fields, searching the failures, replaying
  them once sorted, dark mode, a phone on its side, and 13 widths from 360 to 1920 px.

### For the owner to decide

1. **A browser that's killed loses its latest writing.** Use one script. Eight seconds later, type
   another and use it, wait 30 seconds, and kill Chromium. The page reopens with the first script,
   and the second isn't listed. After 70 seconds it's kept. The delay is the browser's, but
   README.md says that writing is kept "as you type". Should it outlast a crash, or say it may not?

2. **A half-applied update can get the tick for "whole or absent".** This is the gap in README.md
   about a mix of failures.

       a = 0
       b = 0
       update One
         a = 1
       update Two
         b = 1
       update Three
         a = 0
         b = 2

   Skip the first four flushes, and cut after step 32. Land `a = 1` and `a = 0`, and lose the rest.
   Half of update 3 is stored, but the page ticks that rule and says "An acknowledged update is
   lost". The recovery still fails, and that point's square says half applied, so the harm is small.

Also noticed:

- A deleted script can still be used, and isn't kept for that. Open one of yours that isn't on the
  bench, delete it from the list, and press "Use this script". Use an example next, and it's gone.
- A replay forgets a disabled switch. Choose one page, skip the erased records' flush, choose a page
  for each update, and click a square. With one page again that flush is on, though README.md says
  "it's off again".
- A cut's fates don't show their pages, so the example above has three rows called "commit mark".
