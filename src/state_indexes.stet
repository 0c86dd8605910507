// The tables' indexes, by which rows are found and counted.
part of state

pub data RoleIndexes { member: store.Index<Text>, host: store.Index<Text> }

pub RoleIndexes is store.Indexes<(Text, Text), Role> {
  fn add_keys(edit self, key: (Text, Text), role: Role) {
    @member.add(key.1)
    if role is :host { @host.add(key.1) }
  }
}

pub data SwimmerIndexes { team: store.Index<(Text, Text)> }

pub SwimmerIndexes is store.Indexes<(Text, Text), Private<Swimmer>> {
  fn add_keys(edit self, key: (Text, Text), stored: Private<Swimmer>) {
    team = stored.read_for_index(@team).team
    @team.add((key.0, team))
  }
}

pub data EntryIndexes { team: store.Index<(Text, Text)>, swimmer: store.Index<(Text, Text)> }

pub EntryIndexes is store.Indexes<EntryKey, Private<Entry>> {
  fn add_keys(edit self, key: EntryKey, _entry: Private<Entry>) {
    // The route and the rule on caps both count with these, so a slip here would fool both.
    claim every team: (Text, Text) {
      @team.has(team) == ((old @team).has(team) or team == (key.0, key.2))
    }

    claim every swimmer: (Text, Text) {
      @swimmer.has(swimmer) == ((old @swimmer).has(swimmer) or swimmer == (key.0, key.3))
    }

    (meet_id, _, team_id, swimmer_id) = key
    @team.add((meet_id, team_id))
    @swimmer.add((meet_id, swimmer_id))
  }
}

// Each key is a meet's id, then for some an event's, and then a team's or a swimmer's.
pub data SquadIndexes {
  team: store.Index<(Text, Text)>,
  team_in_event: store.Index<(Text, Text, Text)>,
  swimmer: store.Index<(Text, Text)>,
  swimmer_in_event: store.Index<(Text, Text, Text)>,
}

pub SquadIndexes is store.Indexes<SquadKey, Private<Squad>> {
  fn add_keys(edit self, key: SquadKey, stored: Private<Squad>) {
    // As with entries, the routes and the rules both count with these.
    spec listed = stored.read_for_index(old @team)
    claim every team: (Text, Text) {
      @team.has(team) == ((old @team).has(team) or team == (key.0, listed.team))
    }

    claim every team: (Text, Text, Text) {
      @team_in_event.has(team)
        == ((old @team_in_event).has(team) or team == (key.0, key.1, listed.team))
    }

    claim every swimmer: (Text, Text) {
      @swimmer.has(swimmer)
        == ((old @swimmer).has(swimmer) or (swimmer.0 == key.0 and listed.legs.has(swimmer.1)))
    }

    claim every leg: (Text, Text, Text) {
      @swimmer_in_event.has(leg)
        == ((old @swimmer_in_event).has(leg)
          or ((leg.0, leg.1) == (key.0, key.1) and listed.legs.has(leg.2)))
    }

    (meet_id, event_id, _) = key
    squad = stored.read_for_index(@team)
    @team.add((meet_id, squad.team))
    @team_in_event.add((meet_id, event_id, squad.team))
    for swimmer_id in squad.legs {
      @swimmer.add((meet_id, swimmer_id))
      @swimmer_in_event.add((meet_id, event_id, swimmer_id))
    }
  }
}
