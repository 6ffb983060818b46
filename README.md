# Pulling the Plug Midwrite

A bench for a payment terminal's journaled writes. Step through a few updates, pull the plug at any
point, even during recovery, and see what survives. Then sweep every cut point to see what each
flush is for.

It's a page with no server, written in Stet. Stet's pages are experimental, and this one has only
been tried in Chromium.

    stet run      # serves it on port 8080, and needs Node 22.15 or later
    stet test     # runs the tests, some of them in Chromium
    stet prove    # proves the claims
    stet release  # writes the site to site/dist

## Using it

- **Step, Play or click the timeline** to follow each write from volatile memory into flash.
- **Pull the plug.** Memory is wiped, and you choose whether each waiting write was lost, torn or
  landed. Step through the recovery, or cut that too. Back takes back a step or a cut.
- **Skip flushes, or change the order.** "Mark, then store" writes the commit mark before the
  settings. "Store, then mark" writes it after, which gives an undo real work.
- **Sweep.** The map has a square for every cut point, under the full procedure and with each flush
  skipped. Any square can be replayed on the bench.
- **Edit the script** to enter your own settings and updates. It's kept in your browser.

The keys are → and ← to step, P to play, X to pull the plug and R to start over.

    key_slot = 1
    key_check = 4021

    update Rotate the PIN key
      key_slot = 2
      key_check = 7733

A script has up to 8 settings and 5 updates, each with 1 to 4 changes. Values are whole numbers from
0 to 999999999.

## The model

Writes wait in a volatile cache until a flush. A cut gives each its own fate, so a later write can
land while an earlier one is lost. A torn write leaves its second half erased.

Each update has a journal page, with a record of the old and new value for each change, a commit
mark and a close mark. All of those end with a count of their zero bits, which a torn write can't
match. Recovery redoes an open page that has a commit mark, undoes one that hasn't, and closes it.

The brief left these open, and real firmware may differ:

- A commit mark doesn't count its records. One that did could make the first flush unnecessary.
- A torn write harms only its own cell, and reads the same every time. There's no wear, no bit rot
  and no reuse of journal pages.
- After a recovery the terminal waits. It doesn't go on with the script.
- The flush that ends each page's recovery can't be skipped.

## The rules, and what's proved

These are proved of the same code that the page steps, for every script.

1. **With the full procedure, recovery leaves each update wholly applied or wholly absent, and every
   acknowledged update survives.** When a recovery finishes, storage holds exactly the result of the
   script's first so many updates, which include all that were acknowledged. That's for either
   order, any number of cuts at any steps, and any fates of the waiting writes. See the claims on
   `Terminal` in terminal.stet, and on `Script` in script.stet.
2. **A half-written journal record is never trusted.** A record with any of its bits left unwritten
   can't be read, and a whole one always can (cell.stet). Recovery writes only values from records
   that it could read, whichever flushes are skipped (`Recovery.step`).
3. **Running recovery twice leaves the same stored values as running it once,** whichever flushes
   are skipped (`Terminal.after_another_recovery`).

It's also proved that a cut wipes memory, and that the page calls a recovery sound just when storage
holds one of the states that rule 1 allows (`judge`).

## What's only tested

- That the script and each recovery come to an end, without a panic. The proofs are about those
  that do.
- That the sweep finds every failing cut point, for up to two cuts in a row. It's compared with
  answers worked out by hand, and with a slow search of a small script under all 64 procedures.
- Whether a failure is called "half applied" or "lost", and which settings are named.
- Reading a script, replaying the steps and cuts that you made, and all that the page draws and
  says. Page tests read back the values, the journal, the cache, the map and the table.

## The code

It's all in site/src.

| Files | What they have |
|-|-|
| cell, device | The journal's cells, the flash and its cache |
| procedure, writer, recovery, terminal | The firmware, and the rules' claims |
| proofs/ | Why the claims hold. Start with safety.stet |
| script, parser, examples | Scripts |
| verdict, sweep, history | Judging a recovery, sweeping, and replaying |
| narration, wording | The page's sentences |
| bench, sweeper, keys | The page's state |
| app, views/ | What it draws |

It uses Stet's look, icons, dialog, tooltips, shortcuts, code_view and data_table. The sweep's map
isn't a data_table, since it's a picture with up to 81 columns and nothing to sort. The same
failures are in a data_table below it. There's no extra/sortable, since updates are put in order by
editing the script's text.
