# Notes

## Open questions
- **When is the next visit due?** The spec doesn't say whether regrowth may go as far as the wire,
  or only as far as the clearance. We took the safer reading: the visit is due when it reaches the
  clearance. All standing wood, even the trunk, is taken to sprout straight toward the nearest wire,
  and no faster after a cut than before.
- **Where are the leaves?** The foreman draws only wood. We put leaves evenly along the wood that
  has no fork beyond it, and measure the clearance to the wood.
- **Which forks are suitable?** We took any fork at which another limb is left growing. A sketch has
  no diameters, so the trade's rule that this limb be a third as thick as the cut one isn't applied.

## Rules that always hold
1. A cut removes exactly the wood that grows beyond it.
2. No leaf is counted twice, however the cuts are nested.
3. Proposed cuts fall only at forks, and never leave a bare stump there.
4. After the proposed cuts, no wood is inside the clearance. If no cuts at forks can do that, I'm told.
5. If the cuts take more than the allowed share of leaves, I'm told.
6. The next visit is never put later than the regrowth comes back.
7. My sketch isn't lost: it opens as I left it, and a file that isn't my sketch isn't overwritten.
