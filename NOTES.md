# Notes

## Open questions about the spec
The spec is a brief, so each of these was decided here. The owner may want another answer.

- **How long are the deadlines?** Unless staff set others for a store, a payment batch is due 4 hours after it was made, a stock batch 12 hours, and a sales batch 24 hours. A store is silent after 15 minutes without a report.
- **How does a full disk overwrite?** As a ring: oldest batch first, at the store's reported rate of writing. Sending a newer batch is taken to buy no time for an older one.
- **Is a silent store's connection still working?** It's taken to be down until the store reports again, even if receipts keep arriving.
- **Do the kinds share their numbers?** Yes. A store has one sequence of numbers, with no holes, and never uses a number twice. A server that starts counting again has to be registered as a new store.
- **Can a lost batch be written off, or a receipt taken back?** No. An overwritten batch stays missing for good, though it's no reason for a visit.

## Rules that must always hold
1. A batch stays owed until headquarters confirms that exact batch, whatever later ones arrive. Nobody else can confirm it.
2. Received and missing ranges cover every known number, without overlap.
3. A silent store's deadlines keep running, and its backlog is marked as estimated.
4. A batch is never shown as safe if the connection can't deliver it in time.
5. A store that can't save its batches by itself is on the visit list, and one that can isn't.
6. The sending order has every owed batch that's still on the disk, once, and loses none if some other order would lose none.
7. A report or a receipt that was acknowledged is never lost, and a store can't read or change another's data.
