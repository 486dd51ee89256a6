# Reviews

## January 9, 2027, at 4d83bc4

**No bug was found.**

### What was tried

All of it was on the built page, in Chromium.

- About 1,400 drawn offers of up to six lots, over two years of todays and with mixed margins, against a separate day-by-day model. They agreed on space, waste, gains, overflows, weekends, the margin's blame and the final offer's rows. No lot could have sent one more carton, and in offers of up to four lots no single move was missed.
- About 1,700 more, looking for better plans than the page's. The worst misses are below.
- Odd counts and dates, odd lot numbers, and twenty lots in print, in the copied text and in the CSV.
- Double clicks, seven removals and then seven Undos, two tabs adding at once, and a saved offer that was cut short.
- Midnight at a month's end with the form open, two far time zones, five other browser languages, and a phone's width.

### For the owner to decide

These break no rule, but each could cost a donor something. README.md names the gaps behind 1 to 4 and 7. Today is January 9, 2027, with the usual packing, no margin and up to two deliveries, unless it says otherwise.

1. **A printed offer can stop being safe overnight.** Save 182 cartons of PCR test kits, only on Mar 15, 2027, expiring Apr 30, 2028. On Jan 31 the page says "Send it all". On Feb 1 it says to send 140, and that all 182 would overflow the cold room by 332 L. The ministry's figures have moved on a month, and nothing on the page says so.
2. **One ordinary lot can get a fifth less than it could.** Take 450 cartons of PCR test kits, on Jun 15, 2027, sooner or later, expiring Feb 29, 2028. The page recommends 266: 187 on Jun 15 and 79 on Oct 1. Type Mar 1 as its date, and it recommends 341: 168 on Mar 1 and 173 on Oct 1. Both of those dates were allowed the first time, and are ones that the page tries.
3. **Letting a lot wait can lower the total.** With "Just one" delivery, take PCR test kits: 400 cartons on Jul 15, 2027 or later, expiring Mar 31, 2028, and 190 on Apr 15, 2027 or later, expiring Apr 30, 2028. They get 305. Make the second "Only on that date", and they get 345.
4. **The middle of a month isn't tried.** With "Just one" delivery, 1,000 cartons of IV saline on Oct 1, 2027 or later, expiring May 31, 2028, get 347. Typed for Oct 15, they get 391.
5. **The final offer doesn't say that its promise needs the exact dates.** All 181 cartons of dressings that expire on Jul 31, 2027 are recommended for Mar 15. If they come a week late, 3,238 dressings expire. All 182 cartons in item 1 overflow the cold room by 20 L if they come on the Friday before.
6. **"Remove all" doesn't ask, and its Undo lasts ten seconds.** After that the lots are gone.
7. **The CSV puts a `'` before some lot numbers,** as in `'00123` and `'3-4`. A program that imports the file would get a different number from the one on the cartons.
8. **A right-to-left lot number jumbles its line under "Not included".** For the lot `שלום 12`, the count of cartons is printed before the lot number, away from the word "cartons".

The open question at the top of README.md still stands: its 131 cartons get 129.

## January 9, 2027, at 3989528

**No bug was found.** This review looked where the one above didn't.

### What was tried

All of it was on the built page, in Chromium. "The model" is a new day-by-day one, written apart from the page's code.

- The Forecast tab against the model, in about 1,300 views of drawn offers, with each future and at both uses. They agreed on the stores' loads, the shelf chart's figures, the gain and the table of months. So did about 5,300 bars of the form's chart.
- About 8,500 offers of five to twelve lots, with tied expiry dates, odd packing and margins. None overflowed a store or added waste. No single move was missed that would let a cut lot take its 5% more on one of its dates.
- About 11,000 reasons for a cut, all true by the model, and about 1,500 previews in the form, each with the same deliveries as its card.
- The same offer with its lots in another order, with a lot added, and with a lot that makes way held to its date.
- Real keystrokes in the form's counts, dates and chart. Playing the forecast while a lot is removed and put back, stepping through its events, and sorting the ministry's tables.
- Full and blocked storage, both older kinds of save, Back after another tab's change, broken text in the donor's name, and Undo after loading the example.
- A PDF from dark mode, and the largest lots at a width of 320 pixels. A search of about 1,300 twenty-lot offers, with no margin, found none that took over 1.5 seconds.

### For the owner to decide

These break no rule, but each could cost a donor something. README.md gives the choices behind 9 and 12, and says that the search isn't perfect, which is behind 10 and 11. Today is January 9, 2027, with the usual packing, no margin and up to two deliveries, unless it says otherwise.

9. **Changing a saved lot's supply keeps its storage, with no warning.** Save 300 cartons of gloves, only on Mar 15, 2027, expiring Apr 30, 2028. Change the lot to PCR test kits, of 100 units and 8 liters a carton. The page says "Send it all", and the final offer has them kept "Dry, below 35 °C". The ministry keeps its own at 2 to 8 °C, where only 182 would fit.
10. **The order in which lots are typed can cost a quarter of the total.** Take two lots of PCR test kits that both expire on Dec 31, 2028: 280 cartons only on Jun 15, 2027, and 450 on Jul 15, 2027 or later. In that order they get 544. In the other they get 406, and the 280 are cut to 32. The page doesn't say that order matters, and has no way to reorder lots. It changed the total for 64 of 1,738 drawn pairs that shared an expiry date.
11. **A card can say that it helps a lot that would do better without the move.** With "Just one" delivery, take three lots of PCR test kits. A is 430 cartons on Aug 15, 2027 or later, expiring Jan 31, 2029. B is 270 on Jan 15, 2028 or later, expiring May 31, 2029. C is 100 on Nov 15, 2027, sooner or later, expiring Oct 31, 2028. A is moved to Jun 1, 2028, which "lets more of PCR test kits B be used", and B gets 146. Make A "Only on that date", and B gets 187, while A and C lose nothing.
12. **A made-up lot loses its warning if only "It can arrive" is changed.** Change just that on each of the example's five lots. The final offer then gives the ministry 1,189 made-up cartons, under the example's lot numbers, and no longer mentions the example. A donor could take that field for one of the lot's dates, which can be changed safely.
13. **A lot that's entered twice counts twice, with no warning.** Enter 200 cartons of gloves with the lot number G1, on Sep 15, 2027 or later, expiring Dec 31, 2028, and then the very same again. The final offer promises 400.
