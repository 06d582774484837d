# Notes

## Rules that must always hold
1. Each chosen street side gets its leaflets exactly once, however often it's walked, and no other side gets any.
2. Each helper's route is one unbroken walk that leaves from the start and comes back to it.
3. Nobody is sent across a busy road, except at a listed crossing.
4. Nobody runs out: no stretch between refills needs more leaflets than a bag holds.
5. No leaflet is counted for a mailbox that refuses advertising.
6. The plan never needs more leaflets or more helpers than there are.
