import ./hydraulics { Height, Profile, flow_through }

fn said_of(heights: List<Height>) -> Text {
  pipe = Pipe { from: :tank(1), to: :tap(0) }
  flow = flow_through(Profile { heights, length: 400 }, :thin, false)
  "It {fault_of(flow)}. {remedy_for(pipe, flow)}"
}

test said_of {
  [200, 203, 100]      => "It crosses ground that's higher than its start. Bend it round the high ground, or start it higher."
  [104, 100]           => "It has too little fall. Raise its upper end, or lower the other."
  [200, 190, 199, 100] => "It is locked by air. Fit air valves, or bend it round the humps."
  [200, 161, 171, 96]  => "It is choked by air, and carries only 500 L. Fit air valves, or bend it round the humps."
  [204, 100]           => "It carries only 1,000 L. Widen it, give it more fall, or lay a second route."
}
