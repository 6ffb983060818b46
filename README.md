# Pulling the Plug Midwrite

A bench for a payment terminal's journaled writes. Step through a few updates, pull the plug at any
point, even during recovery, and see what survives. Then sweep every cut point to see what each
flush is for.

It's a page with no server, written in Stet. Stet's pages are experimental, and this one has only
been tried in Chromium.

    stet run      # serves it on port 8080, and needs Node 22.15 or later
    stet test     # runs the tests, some of them in Chromium, and with --scripts, test/crash.mjs
    stet prove    # proves the claims
    stet release  # writes the site to site/dist

## Using it

- **Step, Play or click the timeline** to follow each write from volatile memory into flash.
- **Pull the plug.** Memory is wiped, and you choose whether each waiting write was lost, torn or
  landed. Step through the recovery, or cut that too. Back takes back a step or a cut.
- **Skip flushes, or change the order.** "Mark, then store" writes the commit mark before the
  settings. "Store, then mark" writes it after, which gives an undo real work.
- **Choose the journal's size:** a page for each update, two pages or one. With fewer pages than
  updates, pages are erased and reused, and an erase can be cut too. Changing the size starts over.
- **Sweep.** The map has a square for every cut point, under the full procedure and with each flush
  skipped. A square shows the worst failure that one cut can cause there, over all its fates. If one
  can't fail, it shows the worst with a second cut anywhere in the recovery. So where one cut fails,
  a second might do worse than the square says. The table below the map has the same failures, and
  either can replay them on the bench. A recipe there begins "No writes are waiting." if its first
  cut catches nothing. From worst to mildest, the failures are:
  1. An update is half applied.
  2. An update is lost or half applied.
  3. An acknowledged update is lost.
- **Read the notes under the map.** There's one for each flush that can be skipped alone without a
  failure. That may be luck, if a setting that an update changes has a value from 0xFFFF0000 up, or
  the same value twice, counting the one that it starts with. The note names the first such setting
  in the list, and the first of those reasons that fits. Only if there's none does it say that
  recovery makes up for the flush.
- **Edit the script** to enter your own settings and updates. All that you write is kept in your
  browser as you type, finished or not, and the editor lists it until you delete it or type over
  it. Using a script lists it as the newest, unless that text is listed already or is an example. A
  reload brings back the script that was last used in any tab. Whatever you typed, used or deleted
  five seconds before the browser is killed outlasts that too.

The keys are → and ← to step, P to play, X to pull the plug and R to start over. In the
script's text Tab indents, so press Escape to leave it, and again to close the editor.

    key_slot = 1
    key_check = 4021

    update Rotate the PIN key
      key_slot = 2
      key_check = 7733

A script has up to 8 settings and 5 updates, each with 1 to 4 changes. A value is any whole number
from 0 that fits in 32 bits. Write it in decimal, or as `0x` or `0X` and one to eight hex digits of
either case.

A title has up to 40 characters. In a title, a `#` with a digit straight after it is part of the
title, and counts toward those. Every other `#` starts a comment, which runs to the end of the line.
So `update Load key #2 # the spare` is titled "Load key #2". The editor leaves such a script
uncolored, since its colors would show the `#2` as a comment.

A setting whose starting value is written in hex is a hex setting, and the page shows all its values
as `0x` and eight capital digits. Other settings are shown in decimal. How an update spells its
value makes no difference, and the editor keeps the text as it was typed.

Scripts are kept in IndexedDB. Those that an earlier version of the page left in localStorage are
copied as the page opens, in their order. So is its script in use, unless this version has one
already. The old copies are never changed, even by deleting a script. If the script in use can no
longer be read, as when a `#2` makes a title too long, the page opens with the first example, and
lists that script as "Unfinished".

## The model

Writes wait in a volatile cache until a flush. A cut gives each its own fate, so a later write can
land while an earlier one is lost. A torn write leaves its second half erased.

So a torn setting begins with 0xFFFF, but a real value may too. A stored value is marked as torn,
and shown in hex whatever its setting, just when neither the start nor any update received so far
gave it to that setting. A setting that's torn on its way to a value from 0xFFFF0000 up ends with
that value, unharmed. A tear that leaves one of the setting's earlier values is shown and judged as
that value.

Each update uses a journal page, with a record of the old and new value for each change, a commit
mark and a close mark. All of those end with a count of their zero bits, which a torn write can't
match. Recovery redoes an open page that has a commit mark, undoes one that hasn't, and closes it.

Updates take the journal's pages in turn, so with two, updates 1, 3 and 5 use page 1. An update
whose page was used before erases it, just after being received:

1. It erases each of the earlier update's records, first to last, and then the commit mark.
2. It flushes the erased records.
3. It erases the close mark, which until now has kept recovery away from what was left.
4. It flushes that, and only then does the page pass to the new update.

An erase waits in the cache like a write, and the two take effect in the order they were made. A
torn erase wipes only the cell's second half, so a written cell is left torn and a blank one stays
blank. Recovery starts at page 1, whichever update that serves, and never erases.

Where the script reuses no page, the switch for the erased records is disabled and counts as on, and
the sweep has no row for it. If it was off, it's off again once a page is reused, unless there has
been a replay meanwhile. A replay sets every switch to its row's, even a disabled one.

The brief left these open, and real firmware may differ:

- A commit mark doesn't count its records. One that did could make the first flush unnecessary.
- A torn write harms only its own cell, and reads the same every time. There's no wear and no bit
  rot.
- The bench erases one cell at a time. Real chips erase whole sectors, so they'd need the close mark
  in a sector of its own to erase it last.
- The journal has no more pages than the script has updates.
- After a recovery the terminal waits. It doesn't go on with the script.
- The flushes that end an erase and each page's recovery can't be skipped.

## The rules, and what's proved

These are proved of the same code that the page steps, for every script, either order and every
size of journal.

1. **With the full procedure, recovery leaves each update wholly applied or wholly absent, and every
   acknowledged update survives.** After a recovery, storage holds an *allowed state*: exactly the
   result of the acknowledged updates, or of those and the one under way. That's for any number of
   cuts at any steps, and any fates of the waiting writes. With no cut, every update is acknowledged
   and stored. See the claims in terminal.stet, and on `Script` in script.stet.
2. **A half-written or half-erased record is never trusted,** whichever flushes are skipped. A
   record or a mark with any of its bits left unwritten or erased can't be read, and a whole one
   always can (cell.stet). Recovery passes over a page only if it's blank or its close mark can be
   read. It redoes any other just if the commit mark can be read, and writes only values from
   records that it could read (proofs/trust.stet).
3. **Running recovery twice leaves the same stored values as running it once,** whichever flushes
   are skipped. Once a recovery has finished, no later cut or step changes flash (`Terminal`).
4. **With the full procedure, a cut during an erase changes no stored setting,** whatever its fates
   and however often its recovery is cut. Nor is an earlier update ever redone or undone. After a
   cut erase recovery reads no record, and after any other cut only the latest update's old and new
   values (`Terminal`, and proofs/erasing.stet for why).

These are proved too, whichever flushes are skipped:

- **Every recovery finishes** unless it's cut, in at most 10 steps for each journal page. So does
  the script, in at most 16 for each update, or 24 with one or two pages. No step or cut panics, a
  cut wipes memory, and recovery never erases (`Terminal.step`, `Terminal.pull_plug`,
  `frames_from`).
- **An outcome's first two ticks follow from the stored values** (`judge`). Both are given just when
  storage holds an allowed state. Otherwise the recovery has failed.
  - "Each update is whole or absent" is crossed just when no choice of whole updates, from those
    sent so far, would leave these values. It gets a question mark if one would, but so would part
    of one update on top of all those before it.
  - "Every acknowledged update survives" is crossed just when a setting that an acknowledged update
    changed has neither its promised value nor one from the update under way. Short of that, it gets
    a question mark if leaving out an acknowledged update would leave these values.
- **The settings that are named as wrong** are just those that differ from one allowed state
  (`differences`).
- **The sweep marks a point just when it can fail** by a cut there, or by that and a second cut
  after any step of the recovery, with any fates. It gives two cuts only if one can't fail, and
  replaying its cuts gives the verdict that it shows. It ends without a panic, and finds nothing
  under the full procedure (`Sweep.try_point`, `replay`).
- **A square shows the worst failure for its number of cuts.** If it has one cut, no other fates for
  that cut end worse, though adding a second cut might. If it has two, no other pair of cuts that
  begins there ends worse (`Sweep.try_point`, and `is_no_worse` for the order).
- **No text makes the parser panic.** A decimal value of up to 18 digits, with no leading zero, is
  read as itself if it fits in 32 bits, and otherwise refused (`decimal_values_are_read_exactly`).
- **A real value is never called torn,** if it's the setting's starting value or one that an update
  has sent it so far. With the full procedure, no setting is called torn after a recovery
  (`Terminal.is_torn`).

## Where the proofs stop

Apart from those two claims about the parser, the proofs begin with a script that has been read.
They end with the values that the page is given to draw. They suppose that memory doesn't run out,
and hold for the model above, which isn't a real chip.

The ticks and the sweep judge only the stored values, and not how they got there. So a flush that
looks spare in one script may be needed in another. With flushes skipped:

- Losing an acknowledged update passes, if it leaves just what the update under way would have.
- A tear of a value from 0xFFFF0000 up passes, since the model leaves that value whole.
- A mix of lost and half-applied updates may leave just what a simpler failure would, and is then
  named as that one.

These are only tested:

- That a script's text is read rightly: titles, comments, hex values, other decimal ones, and which
  setting and update each belongs to. Also that a value's spelling changes only how its setting is
  shown. Generated scripts are written out in any spellings, and read back.
- That a stored value which was never sent is called torn.
- That a cut does to each write or erase what its fate says. The proofs would also hold of a cut
  that did less harm, so it's compared with a plain model.
- That the steps come in the order described, that updates take the pages in turn, and that each
  switch skips its own flush. The points at which each skip fails were worked out by hand.
- That with the full procedure, a recovery that's cut and run again ends as an uncut one would. Rule
  1 allows either outcome for an unacknowledged update, and rule 3 is about a finished recovery.
- That a third cut fails at no point where two can't, so that "Always recovers" is true with flushes
  skipped. The sweep is compared with a search of any number of cuts, on small generated scripts.
- That a flush which recovery is said to make up for isn't needed by the same updates with other
  values. Small generated scripts are each swept with three sets of values.
- That a square has the same cuts, whichever points were swept before it.
- That the sweep ends in a reasonable time. The largest script is swept at every size, in either
  order and with every set of skips. Generated scripts of values that can't be torn are swept too.
- That the wrong settings are measured from the nearest allowed state.
- The page itself: its buttons and history, the scripts that it keeps, the sweep's results as
  they're gathered, and all that it draws and says. Page tests read back the values, the journal,
  the cache, the ticks, the map and the table. The tick for torn records is always given, on the
  strength of rule 2.
- That scripts stay listed, and outlast a crash. The list and the script in use are compared with a
  plain model through many visits to the editor, and test/crash.mjs kills a real Chromium. Cutting
  the computer's own power hasn't been tried.

The page's own code keeps guards, which are checked as it runs. They see that an index is in range,
and that only a script that can be read is used.

## The code

It's all in site/src.

| Files | What they have |
|-|-|
| cell, device | The journal's cells, the flash and its cache |
| procedure, writer, recovery, terminal | The firmware, and the rules' claims |
| proofs/ | What the claims' words mean, and why they hold. Start with safety.stet |
| script, parser, examples | Scripts |
| verdict, sweep, outlook, history | Judging a recovery, sweeping, and replaying |
| narration, wording | The page's sentences |
| bench, sweeper, shelf, keys | The page's state |
| app, views/ | What it draws |

It uses Stet's look, icons, dialog, tooltips, shortcuts, code_view and data_table. The sweep's map
isn't a data_table, since it's a picture with up to 113 columns and nothing to sort. The same
failures are in a data_table below it. There's no extra/sortable, since updates are put in order by
editing the script's text.
