// How a team, a swimmer or an event is shown where its id and name are enough.
import json { Json }

pub data NameView is Json { id: Text, name: Text }
