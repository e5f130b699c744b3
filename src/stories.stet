// The stories that are passed down, from the most recent to the oldest.
import ./lives { Place, Year }
import ./places
import ./telling { Scene }

// A story changes as it travels, so it has four versions.
pub data Story {
  title: Text,
  event: Scene,
  // The story has to reach the last person who worked here.
  last_of: Place,
  as_seen: Text,
  as_retold: Text,
  // It arrives like this by a shortest chain, and as a legend by any other.
  as_kept: Text,
  as_legend: Text,
}

fn scene(place: Str, year: Year) -> Scene { Scene { place: places.named(place), year } }

pub const all: List<Story> = [
  Story {
    title: "The Great Flood",
    event: scene("Quay School", 1852),
    last_of: places.named("The Lamp Office"),
    as_seen: "The river came in under the school door. We sat on the rafters all night, and in the morning there was an eel in the inkwell.",
    as_retold: "The river filled the school to the rafters, and the children sang all night to keep awake. They found an eel in the inkwell.",
    as_kept: "The children rode out the flood on the school roof, singing. And it's true about the eel in the inkwell.",
    as_legend: "The whole school floated out to sea, and a great eel towed it home in time for lessons.",
  },
  Story {
    title: "The Elephant at the Inn",
    event: scene("The Three Herons", 1791),
    last_of: places.named("The Station"),
    as_seen: "A showman's elephant was stabled with us for one wet night. She lifted the latch by herself and ate eleven cabbages.",
    as_retold: "An elephant let herself into the Three Herons one night, ate eleven cabbages and drank a barrel of ale.",
    as_kept: "An elephant once took a room at the Three Herons. They still have the bill, for eleven cabbages.",
    as_legend: "The Three Herons was kept by an elephant for eleven years, and she never forgot a debt.",
  },
  Story {
    title: "The Star in the Barley",
    event: scene("Highfold Farm", 1746),
    last_of: places.named("The Exchange"),
    as_seen: "A black stone fell out of a clear sky into the barley. It was the size of a loaf, and too hot to hold until supper.",
    as_retold: "A star fell on Highfold, as big as a sheep, and they warmed their supper on it.",
    as_kept: "A star fell on Highfold, and it kept the lambs warm all winter. It's that black stone, like a loaf, that props the door.",
    as_legend: "The shepherds of Highfold kept a flock of stars, and drove them up the sky every evening.",
  },
  Story {
    title: "The Whale on the Slipway",
    event: scene("The Boatyard", 1721),
    last_of: places.named("The Ropewalk"),
    as_seen: "A young whale lay on our slipway at dawn. We kept her wet with our hats until the tide turned, and she went.",
    as_retold: "A whale as long as a brig came up the slipway, and the whole yard bailed the sea over her with their hats.",
    as_kept: "The shipwrights once launched a living whale. That's why they dip their hats in the sea at every launch.",
    as_legend: "The shipwrights built a boat so fine that it blew once, flicked its stern and swam away.",
  },
  Story {
    title: "The Frost Fair",
    event: scene("The Ferry", 1684),
    last_of: places.named("The Windmill"),
    as_seen: "The river froze for nine weeks. We put the ferry on runners, and charged a penny as usual.",
    as_retold: "The river froze until May. There was a street of booths on it, and the ferry slid across for a penny.",
    as_kept: "There was once a second town on the ice, with its own mayor. The ferry ran on skates, and it still cost a penny.",
    as_legend: "It was so cold that words froze as they were spoken, and at the thaw the whole river talked for a week.",
  },
  Story {
    title: "The Night of the Fire",
    event: scene("The Bakehouse", 1661),
    last_of: places.named("Weaving Sheds"),
    as_seen: "The thatch caught at three in the morning. The cat woke us, and we carried the dough out in the cradle.",
    as_retold: "Half the High Street burned, but the baker's cat woke every house, and the dough was saved in a cradle.",
    as_kept: "A cat saved the town from the great fire. We've baked our loaves in the shape of a cradle ever since.",
    as_legend: "A cat put out the great fire with her tail, and they made her mayor for all nine of her lives.",
  },
  Story {
    title: "The Buried Bell",
    event: scene("St Orrin's", 1644),
    last_of: places.named("The Regal"),
    as_seen: "The soldiers wanted our tenor bell for cannon. Six of us buried her by night, twelve paces north of the yew.",
    as_retold: "The ringers hid the great bell from an army, twelve paces from the yew, and not one of them would tell.",
    as_kept: "There's a golden bell under the churchyard, twelve paces from the yew. Nobody remembers which way.",
    as_legend: "The great bell flew off to escape the war, and it rings under the sea whenever there's peace.",
  },
  Story {
    title: "The Stranger's Pear Tree",
    event: scene("The Orchards", 1603),
    last_of: places.named("Courier Press"),
    as_seen: "A shipwrecked woman who had no English paid for her bread with three pear pips. We planted them, and one came up.",
    as_retold: "A lady from over the sea was fed here when she was starving, and left three pips. All our pears come from one of them.",
    as_kept: "Every pear in Eldermouth comes from three pips that a queen paid for a loaf. So we never turn a stranger away.",
    as_legend: "A mermaid stuck her comb in the orchard, and it bore silver pears until someone tried to sell one.",
  },
]
