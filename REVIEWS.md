# Reviews

## January 9, 2027, at 4d83bc4

**No bug was found.**

### What was tried

All of it was on the built page, in Chromium.

- About 1,400 drawn offers of up to six lots, over two years of todays and with mixed margins, against a separate day-by-day model. They agreed on space, waste, gains, overflows, weekends, the margin's blame and the final offer's rows. No lot could have sent one more carton, and in offers of up to four lots no single move was missed.
- About 1,700 more, looking for better plans than the page's. The worst misses are below.
- Odd counts and dates, odd lot numbers, and twenty lots in print, in the copied text and in the CSV.
- Double clicks, seven removals and then seven Undos, two tabs adding at once, and a saved offer that was cut short.
- Midnight at a month's end with the form open, two far time zones, five other browser languages, and a phone's width.

### For the owner to decide

These break no rule, but each could cost a donor something. README.md names the gaps behind 1 to 4 and 7. Today is January 9, 2027, with the usual packing, no margin and up to two deliveries, unless it says otherwise.

1. **A printed offer can stop being safe overnight.** Save 182 cartons of PCR test kits, only on Mar 15, 2027, expiring Apr 30, 2028. On Jan 31 the page says "Send it all". On Feb 1 it says to send 140, and that all 182 would overflow the cold room by 332 L. The ministry's figures have moved on a month, and nothing on the page says so.
2. **One ordinary lot can get a fifth less than it could.** Take 450 cartons of PCR test kits, on Jun 15, 2027, sooner or later, expiring Feb 29, 2028. The page recommends 266: 187 on Jun 15 and 79 on Oct 1. Type Mar 1 as its date, and it recommends 341: 168 on Mar 1 and 173 on Oct 1. Both of those dates were allowed the first time, and are ones that the page tries.
3. **Letting a lot wait can lower the total.** With "Just one" delivery, take PCR test kits: 400 cartons on Jul 15, 2027 or later, expiring Mar 31, 2028, and 190 on Apr 15, 2027 or later, expiring Apr 30, 2028. They get 305. Make the second "Only on that date", and they get 345.
4. **The middle of a month isn't tried.** With "Just one" delivery, 1,000 cartons of IV saline on Oct 1, 2027 or later, expiring May 31, 2028, get 347. Typed for Oct 15, they get 391.
5. **The final offer doesn't say that its promise needs the exact dates.** All 181 cartons of dressings that expire on Jul 31, 2027 are recommended for Mar 15. If they come a week late, 3,238 dressings expire. All 182 cartons in item 1 overflow the cold room by 20 L if they come on the Friday before.
6. **"Remove all" doesn't ask, and its Undo lasts ten seconds.** After that the lots are gone.
7. **The CSV puts a `'` before some lot numbers,** as in `'00123` and `'3-4`. A program that imports the file would get a different number from the one on the cartons.
8. **A right-to-left lot number jumbles its line under "Not included".** For the lot `שלום 12`, the count of cartons is printed before the lot number, away from the word "cartons".

The open question at the top of README.md still stands: its 131 cartons get 129.
