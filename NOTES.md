# Notes

## Open questions about the spec
- What does it mean for two cloths to share the pit? Taken as shared room: the dye holds eight
  strips at once, which is one whole cloth or parts of both.
- Cloth "deepens best through repeated dips", so what does one long dip do? Taken as a poor
  bargain: it gives two shades at most, and takes longer than two short dips.

## Rules that must always hold
1. A strip gets darker only by its own finished soaking and then its own finished airing.
2. No strip ever gets lighter.
3. Strips that are folded together always hang at the same depth.
4. Unfolding puts every strip back in its original place, with its own shade.
5. Every order can be dyed exactly, and the whole pile can be finished before sunset.
6. A customer pays once: the full price for the exact bands, and nothing for undyed cloth.
7. The pit never holds more than it has room for, and nothing is dyed after sunset.
