// Helpers that write the JSON of a proposal, or of a bundle's item.
import json
import ../bulletin { Announcement, Correction, Proposal, RevisionId, Withdrawal, Wording }
import ../capacity { Outage }
import ../samples { april, outage, readme_plant }

pub fn json_of(proposal: Proposal) -> Text {
  json.encode_deep(proposal) catch e { panic("{e}") }
}

pub fn announcement(outage: Outage, wording: Wording = "Overhaul") -> Text {
  json_of(:announce(Announcement { outage, wording }))
}

pub fn correction(number: Int, revision: Int, outage: Outage) -> Text {
  supersedes = RevisionId { number, revision }
  json_of(:revise(Correction { supersedes, outage, wording: "Moved" }))
}

pub fn withdrawal(number: Int, revision: Int) -> Text {
  supersedes = RevisionId { number, revision }
  json_of(:withdraw(Withdrawal { supersedes, wording: "Called off" }))
}

pub fn bundle(items: [Text]) -> Text { "\{\"action\":\"bundle\",\"items\":[{items.join(",")}]}" }

pub fn plant_item(from: Moment, plant: Str = readme_plant) -> Text {
  "\{\"action\":\"set_plant\",\"from\":\"{from}\",\"plant\":{plant}}"
}

pub fn take_back_item(from: Moment) -> Text {
  "\{\"action\":\"take_back_plant\",\"from\":\"{from}\"}"
}

// README.md's way to rename D1 in mid-outage, if that's bulletin 1.
pub fn renaming() -> List<Text> {
  [
    announcement(outage("D1a", 5, 11)),
    correction(1, 1, outage("D1", 1, 5)),
    plant_item(april(5), readme_plant.replace("D1", "D1a")),
  ]
}
