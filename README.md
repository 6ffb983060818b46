# Pulling the Plug Midwrite

This page shows firmware engineers what a power cut does to a payment terminal's stored settings.
You step through a few journaled updates, pull the plug at any point, even during recovery, and see
what survives. Then you sweep every cut point to see what each flush is for.

It's written in Stet, and has no server. To start it, run this with Node 22.15 or later installed,
and open the address that it prints, which is on port 8080.

    stet run

Stet's pages are experimental, and this one has only been tried in Chromium.

## A first run

1. **Enter a script.** Press "Edit the script", replace its text with this, and press "Use this
   script". The heading says "1 update to save, and a plug that can go at any moment".

       key_slot = 1
       key_check = 4021

       update Rotate the PIN key
         key_slot = 2
         key_check = 7733

2. **Pull the plug.** First press Step nine times, until the heading is "Store key_check = 7733".
   The update has been acknowledged, but storage still has 1 and 4021, since both new values are
   waiting in the write cache. Now press "Pull the plug". Memory is wiped, the first write lands and
   the second is torn, so storage has 2 and 0xFFFF1E35.

3. **Recover.** Press Step eight times. Recovery finds the commit mark in the journal, and redoes
   both changes. Storage has 2 and 7733, the heading is "Update 1 is wholly applied", and all four
   rules beside it are ticked.

4. **Sweep.** Press Sweep. The map has a row for the full procedure, and one for each flush skipped.
   None of the full procedure's 13 cut points fails. Without the records' flush 1 fails, without the
   commit mark's 3, without the settings' 1, and without the restored settings' 10. None fails
   without the close mark's, and a note under the map says "Recovery makes up for it."

5. **Replay a failure.** The first line in the table of failures is for a cut after step 5, without
   the records' flush. Its recipe is "Lose key_slot record. Land key_check record, commit mark."
   Press its Replay button, which skips that flush and makes that cut, and then press Step seven
   times. Storage has 1 and 7733, and the heading is "An update is half applied".

## What you can rely on

**The firmware's rules are proved,** of the same code that the page steps. With the full procedure,
every update ends wholly applied or wholly absent, and every acknowledged one survives, however
often the power is cut. A half-written record is never trusted, and a second recovery changes
nothing.

**The sweep's answers are proved** for one cut and for two. It misses no point where they can leave
the wrong values, and each failure that it shows really happens.

**The rest is only tested.** That includes reading a script, keeping it in the browser, and all that
the page draws and says. So is the finding that a third cut would show nothing new.

All of this is about a model, which isn't a real chip. The rules come next, and after them the
details of [what's proved](#whats-proved) and [what's only tested](#whats-only-tested).

## The rules

### The bench

Step, Play or a click on the timeline follows each write from volatile memory into flash. After you
pull the plug, you choose each waiting write's *fate*: whether it was lost, torn or landed. You can
then step through the recovery, or cut that too. Back takes back a step or a cut.

The keys are → and ← to step, P to play, X to pull the plug and R to start over. In the script's
text Tab indents, so press Escape to leave it, and again to close the editor.

The switches choose the *procedure*, which is *full* if it skips no flush.

- The order "Mark, then store" writes the commit mark before the settings. "Store, then mark" writes
  it after them, which gives an undo real work.
- The journal has a page for each update, two pages or one, but never more pages than the script has
  updates. Changing its size starts over.
- Each flush can be skipped, except those that end an erase and each page's recovery.
- Where the script reuses no page, the switch for the erased records is disabled and counts as on,
  and the sweep has no row for it. If it was off, it's off again once a page is reused, unless there
  has been a replay meanwhile. A replay sets every switch to its row's, even a disabled one.

### Scripts

A script has up to 8 settings and 5 updates, each with 1 to 4 changes. A setting's name is 1 to 16
letters, digits or underscores, and its case matters.

A value is any whole number from 0 that fits in 32 bits. Write it in decimal, or as `0x` or `0X` and
one to eight hex digits of either case. If a setting's starting value is written in hex, the page
shows all its values as `0x` and eight capital digits. Other settings are shown in decimal. How an
update spells its value makes no difference, and the editor keeps the text as it was typed.

A title has up to 40 characters. In a title, a `#` with a digit straight after it is part of the
title, and counts toward those. Every other `#` starts a comment, which runs to the end of the line.
So `update Load key #2 # the spare` is titled "Load key #2". The editor leaves such a script
uncolored, since its colors would show the `#2` as a comment.

### Kept scripts

All that you write is kept in your browser's IndexedDB as you type, finished or not, and the editor
lists it until you delete it or type over it. Using a script lists it as the newest, unless that
text is listed already or is an example. Whatever you typed, used or deleted five seconds before the
browser is killed outlasts that.

A reload brings back the script that was last used in any tab. If that can no longer be read, as
when a `#2` makes a title too long, the page opens with the first example, and lists that script as
"Unfinished".

Scripts that an earlier version of the page left in localStorage are copied as the page opens, in
their order. So is its script in use, unless this version has one already. The old copies are never
changed, even by deleting a script.

### Writes and tears

Writes wait in a volatile cache until a flush. A cut gives each its own fate, so a later write can
land while an earlier one is lost.

A torn write leaves its second half erased, so a torn setting begins with 0xFFFF. That means that a
tear can't harm a value from 0xFFFF0000 up, which is left whole. A stored value is marked as torn,
and shown in hex whatever its setting, just when neither the start nor any update received so far
gave it to that setting. So a tear that leaves one of the setting's earlier values is shown and
judged as that value.

An erase waits in the cache like a write, and the two take effect in the order they were made. A
torn erase wipes only the cell's second half, so a written cell is left torn and a blank one stays
blank.

### The journal and recovery

Each update uses a journal page, with a *record* of the old and new value for each change, a commit
mark and a close mark. Each of those fills a cell, and ends with a count of its zero bits, which a
torn write can't match.

Recovery starts at page 1, whichever update that serves. It redoes an open page that has a commit
mark, undoes one that hasn't, and closes it. Afterward the terminal waits, and doesn't go on with
the script.

Updates take the journal's pages in turn, so with two, updates 1, 3 and 5 use page 1. An update
whose page was used before erases it, just after being received:

1. It erases each of the earlier update's records, first to last, and then the commit mark.
2. It flushes the erased records.
3. It erases the close mark, which until now has kept recovery away from what was left.
4. It flushes that, and only then does the page pass to the new update.

The brief left the hardware and the journal open, and real firmware may differ:

- A commit mark doesn't count its records. One that did could make the first flush unnecessary.
- A torn write harms only its own cell, and reads the same every time. There's no wear and no bit
  rot.
- The bench erases one cell at a time. Real chips erase whole sectors, so they'd need the close mark
  in a sector of its own to erase it last.

### Judging a recovery

An *allowed state* is exactly the result of the acknowledged updates, or of those and the one under
way. An outcome's first two ticks are both given just when storage holds an allowed state. Otherwise
the recovery has failed, and the settings that differ from the nearest allowed state are named.

- "Each update is whole or absent" is crossed just when no choice of whole updates, from those sent
  so far, would leave these values. It gets a question mark if one would, but so would part of one
  update on top of all those before it.
- "Every acknowledged update survives" is crossed just when a setting that an acknowledged update
  changed has neither its promised value nor one from the update under way. Short of that, it gets a
  question mark if leaving out an acknowledged update would leave these values.

The first of those decides the kind of failure. From worst to mildest, the kinds are:

1. "An update is half applied", if it's crossed.
2. "An update is lost or half applied", if it has a question mark.
3. "An acknowledged update is lost", if it's ticked.

Only the stored values are judged, and not how they got there. So with flushes skipped, losing an
acknowledged update passes if it leaves just what the update under way would have. And a mix of lost
and half-applied updates may leave just what a simpler failure would, and is then named as that one.

### The sweep

The map has a square for every cut point, under the full procedure and with each flush skipped. If
you have skipped several, they get a row together too.

A square shows the worst failure that one cut can cause there, over all its fates. If one can't
fail, it shows the worst with a second cut after any step of the recovery. So where one cut fails, a
second might do worse than the square says. Of several equally bad cuts, it shows the first that the
sweep tries, in the order that fate_search.stet gives.

The table below the map has the same failures, each with a recipe, and either can replay them on the
bench. A recipe begins "No writes are waiting." if its first cut catches nothing.

A flush that looks spare in one script may be needed in another. So there's a note under the map for
each flush that can be skipped alone without a failure. It says that this may be luck if a setting
that an update changes has a value that a tear can't harm, or the same value twice, counting the one
that it starts with. The note names the first such setting in the list, and the first of those
reasons that fits. Only if there's none does it say that recovery makes up for the flush.

## What's proved

These hold for every script, either order and every size of journal.

1. **With the full procedure, recovery leaves each update wholly applied or wholly absent, and every
   acknowledged update survives.** Storage ends in an allowed state, after any number of cuts at any
   steps, with any fates. With no cut, every update is acknowledged and stored. See the claims in
   terminal.stet, and on `Script` in script.stet.
2. **A half-written or half-erased record is never trusted,** whichever flushes are skipped. A
   record or a mark with any of its bits left unwritten or erased can't be read, and a whole one
   always can (cell.stet). Recovery passes over a page only if it's blank or its close mark can be
   read. It redoes any other just if the commit mark can be read, and writes only values from
   records that it could read (proofs/trust.stet).
3. **Running recovery twice leaves the same stored values as running it once,** whichever flushes
   are skipped. Once a recovery has finished, no later cut or step changes flash (`Terminal`).
4. **With the full procedure, a cut during an erase changes no stored setting,** whatever its fates
   and however often its recovery is cut. Nor is an earlier update ever redone or undone. After a
   cut erase recovery reads no record, and after any other cut only the latest update's old and new
   values (`Terminal`, and proofs/erasing.stet for why).

These are proved too, whichever flushes are skipped:

- **Every recovery finishes** unless it's cut, in at most 10 steps for each journal page. So does
  the script, in at most 16 for each update, or 24 with one or two pages. No step or cut panics, a
  cut wipes memory, and recovery never erases (`Terminal.step`, `Terminal.pull_plug`,
  `frames_from`).
- **An outcome's first two ticks follow the rules above** (`judge`). The settings that are named as
  wrong are just those that differ from one allowed state (`differences`).
- **The sweep marks a point just when one cut or two can fail there,** and its square has the number
  of cuts and the worst failure that the rule above asks for. Replaying its cuts gives the verdict
  that it shows. It ends without a panic, and finds nothing under the full procedure
  (`Sweep.try_point`, `replay`, and `is_no_worse` for the order).
- **No text makes the parser panic.** A decimal value of up to 18 digits, with no leading zero, is
  read as itself if it fits in 32 bits, and otherwise refused (`decimal_values_are_read_exactly`).
- **A real value is never called torn,** if it's the setting's starting value or one that an update
  has sent it so far. With the full procedure, no setting is called torn after a recovery
  (`Terminal.is_torn`).

Apart from those two claims about the parser, the proofs begin with a script that has been read.
They end with the values that the page is given to draw, and suppose that memory doesn't run out.

## What's only tested

- A script's text is read rightly: its titles, comments, hex values and other decimal ones, and
  which setting and update each belongs to. A value's spelling changes only how its setting is
  shown. Generated scripts are written out in any spellings, and read back.
- A stored value that was never sent is called torn.
- A cut does to each write or erase what its fate says. The proofs would also hold of a cut that did
  less harm, so it's compared with a plain model.
- The steps come in the order described, updates take the pages in turn, and each switch skips its
  own flush. The points at which each skip fails were worked out by hand.
- With the full procedure, a recovery that's cut and run again ends as an uncut one would. Rule 1
  allows either outcome for an unacknowledged update, and rule 3 is about a finished recovery.
- The wrong settings are measured from the nearest allowed state.
- A third cut fails at no point where two can't, so "Always recovers" is true with flushes skipped.
  The sweep is compared with a search of any number of cuts, on small generated scripts.
- A flush that recovery is said to make up for isn't needed by the same updates with other values.
  Small generated scripts are each swept with three sets of values.
- A square has the same cuts, whichever points were swept before it. Which of several equally bad
  cuts it shows is tested for a few recipes.
- The sweep ends in a reasonable time. The largest script is swept at every size, in either order
  and with every set of skips. Generated scripts of values that can't be torn are swept too.
- The page itself works: its buttons and history, the sweep's results as they're gathered, and all
  that it draws and says. Page tests follow the first run above, and read back the values, the
  journal, the cache, the ticks, the map and the table. The tick for torn records is always given,
  on the strength of rule 2.
- Scripts stay listed, and outlast a crash. The list and the script in use are compared with a plain
  model through many visits to the editor, and test/crash.mjs kills a real Chromium. Cutting the
  computer's own power hasn't been tried.

The page's own code keeps guards, which are checked as it runs. They see that an index is in range,
that only a script that can be read is used, and that a failure has a kind.

## The code

    stet test     # runs the tests, some of them in Chromium, and with --scripts, test/crash.mjs
    stet prove    # proves the claims
    stet release  # writes the site to site/dist

It's all in site/src. A module's tests are beside it, and the last four rows are tests that have no
module.

| Files | What they have |
|-|-|
| cell, device | The journal's cells, the flash and its cache |
| procedure, writer, recovery, terminal | The firmware, and the rules' claims |
| proofs/ | What the claims' words mean, and why they hold. Start with safety.stet |
| script, parser, examples | Scripts |
| verdict, history | Judging a recovery, and replaying cuts |
| sweep, fate_search, outlook | The sweep, the order that it tries fates in, and how it rules some out |
| luck | Whether a spare flush may be luck |
| wording, narration, sweep_text | The page's names for things, and what it says of steps and of the sweep |
| bench, sweeper, shelf, keys | The page's state. The shelf is the list of kept scripts |
| app, views/ | What it draws |
| sweep_model.tests, sweep_speed.tests | The sweep against slow searches, and on the longest caches |
| erasing.tests, hex.tests | The page while it erases, and with hex settings |
| readme.tests | The first run above |
| helpers.tests, sweep_helpers.tests | What the tests share |

It uses Stet's look, icons, dialog, tooltips, shortcuts, code_view and data_table. The sweep's map
isn't a data_table, since it's a picture with up to 113 columns and nothing to sort. The same
failures are in a data_table below it. There's no extra/sortable, since updates are put in order by
editing the script's text.
