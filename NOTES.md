# Notes

## Rules that must always hold
1. Each feature uses exactly one weight: its private one if it has one, which no other feature ever
   uses, and otherwise the one in the slot that it hashes to.
2. Private slots go to colliding features, most frequent first, and ties are always settled the
   same way. Each one ends a collision. No feature is left sharing while a private slot is empty, or
   is held by a feature behind it in line.
3. Every epoch learns from each training trip exactly once, and from no other. The weights, the
   choice of slots and every byte of the saved model depend only on the settings and on which
   training trips there are, and never on their order or on the held-back trips. Their order changes
   no byte of the report either.
4. The reported errors and collisions are the true ones, and the same options always give the same
   report.
5. Balancing changes only the bias. A balanced model expects as many claims of its training trips as
   they had, as closely as its bias can be stored, unless they had no claims or nothing but claims.
6. Every trip in a file is used exactly once, as written, or the whole file is refused.
7. A file whose claims are split lopsidedly between training and testing gets a warning, which
   changes no report, saved model or exit code.
8. A save replaces an earlier file only with a whole model, and the report is only printed after
   that. It never destroys trips, whether or not the run reads them, with one limit: a file that
   begins with `risktbl1` counts as a model, so trips whose header begins that way are only safe if
   `--from` reads them.
9. A saved model gives a trip exactly the chance that it gave before saving, whatever other trips
   are asked about. One that's cut short or lengthened, or has any one byte changed, is refused.
10. A run that refuses a file, or can't read or write one, prints nothing on standard output.

## Other rules
- A feature that's left alone in its slot no longer collides. It stays there, and the private slot
  goes to the next feature in line.
- In a tie, the lower district is ahead, then the earlier hour, then the weather (clear, drizzle,
  storm, fog), then the road (street, avenue, highway, cobbles, dirt). A feature that leaves a field
  out is ahead of one that has it.
- No feature is too rare for a private slot, if there's room when its turn comes.
- When trips are made up, the held-back ones are those that come after the training trips.
- "Average claim rate" is that of the training trips, counting one more trip with a claim and one
  more without, so that it's never 0 or 1.
- The model also has a bias, which isn't a feature and takes no slot.
- The second model is trained from the start, exactly as the first was, so with `--private-slots 0`
  they're the same.
- The report's "private slots" are those in use, which may be fewer than `--private-slots`.
- Shares are rounded to two places, so "0.00%" can appear while a few collisions remain.
- A list of features that would be empty is left out of the report.
- Balancing adds up the chances before they're rounded to six places, so those that `--predict`
  prints can add up to slightly more or less.
- The warning of a lopsided split comes after fitting and before saving, so a save that fails adds
  a second line. Made-up trips never get it.
- `--balance` takes no value, so it may be repeated.
- Bytes that aren't UTF-8 refuse a file, in any column.
- A column that isn't needed may be repeated, so pricing a file that has a `chance` column gives it
  a second one.
- A `--save` that would destroy a file is refused before the trips are read, so ahead of any fault
  in them. So is one that can't be checked, such as a loop of links or an unreadable empty file.
- If a file with the name of a save's hidden file can't be read, the save fails, after fitting.
- `claim` is a number like the others, so `01` is a claim.
- A line of spaces, of commas or of `""` isn't empty, and so is a row.
- A quote inside an unquoted value is broken quoting, and so is a carriage return outside quotes
  that no line feed follows.
- A row's quoting is checked first, then how many values it has, and then those values from left to
  right. If a row has several lines, the message gives the line of the fault, and then the line that
  the row starts on, if that's another.
- A file with no header is refused at line 1.
- If the model and the trips to price are both bad, only the model is reported.
