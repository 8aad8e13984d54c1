@note The staff see to their own plants and bins.
@strike from "water the plants" to "empty the bins"
