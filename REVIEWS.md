# Reviews

The owner has settled cases 1 to 14 below. A guest of over 130 (12) and a name that can't be seen (11) are
now refused, and NOTES.md lists every refusal (14). The other cases keep their answers.

## 2027-01-07, after `dearest_first` (a46bf9f)

**No bug was found.**

### What was tried
- 20,000 random bookings went through the built command, against a separate model of README.md and
  NOTES.md. They had moves, ties, nights at 0.00, `dearest_first`, competing offers, `max_nights`, leap
  days and mistyped dates. Both refused the same 4,760. The other 15,240 agreed in every JSON field, and
  their tables added up.
- About 150 odd inputs: numbers and dates at their edges, nulls, unknown and repeated fields, cut-off and
  doubled JSON, and names with Unicode spaces, accents and control characters. Also wrong options,
  unreadable input, a full disk and the command's own output as input.
- The library, from another project. Edits that break a value's rule panic, as README.md says. Bookings
  and quotes come back unchanged from JSON, in the years 0 and 9999 too.
- The limits on rooms, nights and guests, two at a time, 1,000 offers, 100,000 nights, 100,000 rooms and
  amounts that overflow. The slowest took 8 s. All of the limits together weren't run.

### For the owner to decide
Each of these follows the written rules, and was seen in the built command. Stays begin on 2027-07-01.

1. **Turning `dearest_first` on can raise the total.** The promise covers only the room charge before
   offers, and the free night may move to one that bears no tax. Take rates of 100, 110, 110 and 89, two
   places, 10 under 12 and 12 under 3, one night in four free, and a 10% tax with `max_nights` 2. Ann (41)
   and Leo (9) stay throughout, and Mia (1) arrives on 2 July. That's 369.40 with the setting off, and
   374.00 with it on. Should a hotel that promises the cheaper arrangement ever quote more for it?
2. **With `dearest_first`, an "adult" keeps a place from someone dearer** (NOTES.md's open question).
   Take one night at 100, two places, an adult at 30, 10 under 12 and 35 under 3. Ann (41), Sam (15) and
   Mia (1) pay 135.00, where going by price alone gives 130.00. Adding a price of 30 under 18, which is
   what Sam's already is, does give 130.00. It also affects a senior's rate, written as an adult at 15
   and 30 under 65. With one place, Rosa (68) is included and Ann pays 30, not Rosa 15.
3. **A tax that's entered again in another case is charged twice.** "City tax" and "City Tax", each 2.00
   a person, cost one guest 4.00 a night. So does a copy whose name has a space at the end.
4. **A guest who's entered under two spellings is charged twice.** "Ann O'Neil" and "Ann O’Neil", in a
   room at 100 with one place and an extra adult at 30, pay 130.00. A doubled or no-break space between
   the words, or the Turkish İ, does the same. The owner has settled this before.
5. **A small change to the party can cost far more than its price.** The owner's cases ask for both rules.
   - With rates of 0, 100, 100, 100 and 100, one place and one night in four free, Ann pays 300.00. If
     Leo joins her for just the first night, at 10, that night becomes the free one, and it's 400.00.
   - On four nights at 100, a 10% tax with `max_nights` 2 is 20.00. If a baby arrives on 3 July and takes
     a spare place, it's 40.00.
6. **Someone who leaves and comes back pays a tax's `max_nights` again,** since they have to be listed as
   a new guest. With `max_nights` 2, two visits of two nights are taxed for all four.
7. **Bookings within the limits can need more memory than a desk has.** 1,000 rooms of four guests over
   1,000 nights, with ten taxes, took 4.3 GB as a table and 6 GB as JSON.

## 2027-01-07, a second look at the same code (5dfb238)

**No bug was found.** This review looked where the one above didn't, whose seven cases still stand.

### What was tried
- 30,000 damaged copies of the two example bookings, with bytes changed or lines dropped or doubled. None
  panicked, and none that another parser rejects was quoted. Those that were quoted gave the same quote
  with their fields reordered. Also prices with exponents, with 400 digits or in quotes, other forms of
  date, and nesting a million deep.
- 3,000 bookings, each against altered copies of itself. The total held when listings were split into
  spells, when rooms, guests, offers, taxes and children's prices were shuffled, when the offers were
  doubled, and when nothing was prepaid. Each room's quote was the same when it was booked alone.
- The table: each date and weekday for 400 years, and names that are wide, right-to-left, full of escape
  codes or made to look like a total.
- Input through a link, a pipe that stalls for 35 s, a byte-order mark, CR LF and UTF-16. Output to a slow
  reader, to a closed descriptor and past 4 GB, and a signal while writing. A quote that was cut short
  never ended with 0.
- Several sizes at once, such as 200 rooms over a year with 1,000 offers and four taxes (3.7 s), and
  1,000 guests who arrive one a night, with 100 children's prices and `dearest_first` (1.6 s). Held to
  400 MB, a booking that needs more prints no quote, says that it ran out of memory, and exits with 102,
  which README.md doesn't list. All of the limits together still weren't run.
- The library, from another project. A saved quote whose payment doesn't add up is refused when it's read
  back, though one with an edited rate isn't. A caller who reads a booking with `json.decode`, and not
  `json.decode_strict` as the command does, loses a misspelled `offers` without warning.

### For the owner to decide
Each of these was seen in the built command. Stays begin on 2027-07-01, rooms are 100 a night, and the
numbers go on from the list above.

8. **An offer whose dates miss the whole stay is dropped without a word.** Four nights with one in four
   free, from 2026-07-01 to 2026-07-31 (the wrong year), are 400.00 and not 300.00. A misspelled room in
   an offer is refused, to prevent the same loss. But a desk may want to send all of its offers each time.
9. **Changing rooms can cost the free night.** With one night in four free, Ann pays 300.00 for four nights
   in one room, and 400.00 for two in each of two rooms. The owner asked for this rule. A room that's
   given up and later taken again can't be listed twice under its name, so it counts as two rooms too.
10. **Offers for different nights don't combine either.** Over eight nights, one in four free is 600.00.
    Entered as two offers, for 1 to 4 July and from 5 July, it's 700.00.
11. **An invisible direction mark makes another guest.** "Ann" and "Ann" followed by U+200E, as pasted text
    may be, pay 130.00 with one place and an extra adult at 30. The table leaves the mark out, so it shows
    "Ann, aged 41" twice. A name that's only U+200E, a soft hyphen or U+0000 isn't refused as blank, and is
    charged too.
12. **An age has no upper limit.** With one place, a child whose year of birth is typed as his age, 2018,
    takes the place and Ann pays 30. That's 130.00, where his real age gives 110.00.
13. **A better offer can raise what's prepaid,** as NOTES.md warns. Take two nights, a 10% tax with
    `max_nights` 1, and half off the second night. That's 150.00 prepaid, of 160.00. Adding an offer of 48%
    off the first night makes it 152.00 prepaid, of 157.20.
14. **Two refusals aren't in NOTES.md's list,** though its rule 8 says that every other booking is quoted.
    They're an offer that names a room twice, as in `"rooms": ["Garden", "Garden"]`, and an age written as
    `41.0`. Each has only one meaning, but the message names the place and no wrong price is given. Should
    they be quoted, or added to the list?
