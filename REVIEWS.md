# Reviews

## 2027-01-09, of 8ab64ad

**No bug was found.** Three gaps that README.md names could mislead an engineer, and are below.

### What was tried

- **The sweep's answers,** against a separate model that tries every fate and any number of cuts.
  That was 5,371 small scripts, with six procedures each, and many had values that a tear leaves
  whole or turns into another real value. All 1.2 million squares agreed, and none needed a third
  cut. Points with more than seven waiting writes were left out.
- **The sweep's time,** on 9,595 scripts of five updates, mostly of values from 0xFFFF0000 up, with
  several flushes skipped, and then by mutating the slowest. No point took over about 50 ms. These
  two checks ran the page's rules in a native build. In Chromium, a script of the largest size was
  swept in 5 to 8 seconds with five flushes skipped, at each size of journal.
- **The built page, in Chromium.** The ticket's script gave the values, outcomes and counts of cases
  1 to 5. With one page, all 406 squares of its two orders replayed to their own verdicts, and no
  step of those replays showed a value in the wrong base. The longest names and values fit 320 px.
- **The editor:** reloading, undoing, using and deleting scripts in two tabs, and full storage,
  which the page warns of. Odd text included a byte order mark, emoji, markup and a 200 KB comment.
- **The table of failures,** with a filter or a later page chosen while the procedure changes.

### For the owner to decide

1. **Undoing an acknowledged update passes, if the next update would have put the values back.**

       locked = 0
       update Lock
         locked = 1
       update Unlock
         locked = 0

   Choose one page, skip the erased records' flush, and cut after step 15. Lose the record's erase,
   and land the other two. Recovery undoes update 1, which was acknowledged, before update 2 has
   written anything. The page says "Update 2 is wholly applied", with all four ticks. The sweep says
   that skipping this flush, or the close mark's, breaks no rule: "Recovery makes up for it." If
   Unlock sets 2, each of those rows fails at one point. The values are an allowed state, so this
   follows README.md, but an engineer could drop a flush that's needed. Should it count as a
   failure, or at least not be put down to recovery?

2. **Values from 0xFFFF0000 up can't be torn, so a needed flush can look spare.**

       flags = 0xFFFFFFFF
       update Clear a flag
         flags = 0xFFFFFFFE

   Under "Store, then mark", the sweep says that skipping the records' flush, or the restored
   settings', breaks no rule: "Recovery makes up for it." With 0x7FFFFFFF and 0x7FFFFFFE, those rows
   fail at 1 and 8 of 11 points. It's the model's tear that spares the first script, and the page
   doesn't say so. Should it warn of such values, or tear them in another way?

3. **A square can be milder than what two cuts do there.** In "Firmware swap", skip the commit
   mark's flush and the restored settings'. Step 7's square says "An acknowledged update is lost".
   Cut there and land the mark, cut again after recovery step 7, lose `boot_bank` and land the rest.
   That ends with "An update is half applied". The sweep's introduction gives this rule.

Also noticed: `#` starts a comment even in a title, which neither the editor's hint nor README.md
says. So "update Load key #1" and "update Load key #2" are both shown as "Load key".
