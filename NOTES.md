# Notes

## Open questions about the spec
1. **Is an allowance a cap or a weight?** Here it's a weight. Each budget is divided in proportion
   to the allowances, so a team gets exactly its allowance when the budget is their sum. Bytes that
   one team can't use go to the others, since an idle link helps nobody.
2. **May one team's urgent items use up another team's share?** Here they may, because the spec puts
   urgent before routine with no exception. The other team carries its share forward, up to its
   limit. So a team that marks everything urgent can keep routine data off the link.
3. **Can an essential item expire or be replaced?** Here it can, since the spec only protects it
   from thinning. Give it the deadline `INT64_MAX` if it must never expire.
4. **What if the outbox is full of items that can't be thinned?** Here the new item is refused, even
   if it's urgent and essential. Nothing else is dropped, and no space is reserved for a team.

## Rules that must always hold
1. A batch never holds more bytes than its budget.
2. A byte that the shore has confirmed is never sent again.
3. An essential item is never thinned.
4. No routine byte is sent while an urgent byte is left behind, and urgent pieces come first.
5. No item goes missing: each one that was accepted is waiting, delivered, replaced, expired or
   thinned, and it's only delivered once every byte of it is confirmed.
6. The outbox never holds more bytes or items than it was set up for.
7. Busy teams share the link by their allowances, and none carries forward more than its limit.
