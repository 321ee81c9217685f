# Reviews

## 2027-01-07, after `dearest_first` (a46bf9f)

**No bug was found.**

### What was tried
- 20,000 random bookings went through the built command, against a separate model of README.md and
  NOTES.md. They had moves, ties, nights at 0.00, `dearest_first`, competing offers, `max_nights`, leap
  days and mistyped dates. Both refused the same 4,760. The other 15,240 agreed in every JSON field, and
  their tables added up.
- About 150 odd inputs: numbers and dates at their edges, nulls, unknown and repeated fields, cut-off and
  doubled JSON, and names with Unicode spaces, accents and control characters. Also wrong options,
  unreadable input, a full disk and the command's own output as input.
- The library, from another project. Edits that break a value's rule panic, as README.md says. Bookings
  and quotes come back unchanged from JSON, in the years 0 and 9999 too.
- The limits on rooms, nights and guests, two at a time, 1,000 offers, 100,000 nights, 100,000 rooms and
  amounts that overflow. The slowest took 8 s. All of the limits together weren't run.

### For the owner to decide
Each of these follows the written rules, and was seen in the built command. Stays begin on 2027-07-01.

1. **Turning `dearest_first` on can raise the total.** The promise covers only the room charge before
   offers, and the free night may move to one that bears no tax. Take rates of 100, 110, 110 and 89, two
   places, 10 under 12 and 12 under 3, one night in four free, and a 10% tax with `max_nights` 2. Ann (41)
   and Leo (9) stay throughout, and Mia (1) arrives on 2 July. That's 369.40 with the setting off, and
   374.00 with it on. Should a hotel that promises the cheaper arrangement ever quote more for it?
2. **With `dearest_first`, an "adult" keeps a place from someone dearer** (NOTES.md's open question).
   Take one night at 100, two places, an adult at 30, 10 under 12 and 35 under 3. Ann (41), Sam (15) and
   Mia (1) pay 135.00, where going by price alone gives 130.00. Adding a price of 30 under 18, which is
   what Sam's already is, does give 130.00. It also affects a senior's rate, written as an adult at 15
   and 30 under 65. With one place, Rosa (68) is included and Ann pays 30, not Rosa 15.
3. **A tax that's entered again in another case is charged twice.** "City tax" and "City Tax", each 2.00
   a person, cost one guest 4.00 a night. So does a copy whose name has a space at the end.
4. **A guest who's entered under two spellings is charged twice.** "Ann O'Neil" and "Ann O’Neil", in a
   room at 100 with one place and an extra adult at 30, pay 130.00. A doubled or no-break space between
   the words, or the Turkish İ, does the same. The owner has settled this before.
5. **A small change to the party can cost far more than its price.** The owner's cases ask for both rules.
   - With rates of 0, 100, 100, 100 and 100, one place and one night in four free, Ann pays 300.00. If
     Leo joins her for just the first night, at 10, that night becomes the free one, and it's 400.00.
   - On four nights at 100, a 10% tax with `max_nights` 2 is 20.00. If a baby arrives on 3 July and takes
     a spare place, it's 40.00.
6. **Someone who leaves and comes back pays a tax's `max_nights` again,** since they have to be listed as
   a new guest. With `max_nights` 2, two visits of two nights are taxed for all four.
7. **Bookings within the limits can need more memory than a desk has.** 1,000 rooms of four guests over
   1,000 nights, with ten taxes, took 4.3 GB as a table and 6 GB as JSON.
