// What a farmer sees of their own farm.
import calls { Edit }
import fields
import time
import server/backend { Request, User }
import server/members { Members }
import server/private_rows { Private }
import ../share/countries { Country }
import ./access
import ./account
import ./state { database, State }

pub type Story = state.Story

pub data OwnLot { key label: Text, received_on: time.Date, grams: Int, used: Int }

pub OwnLot is fields.Fields

pub data OwnFarm {
  name: Text,
  region: Text,
  country: Country,
  story: Story,
  people: List<Text>,
  lots: List<OwnLot>,
}

export query overview(request: Request, user: User) -> OwnFarm {
  accounts = database.members()
  database.read(request, db => overview_of(db, accounts, user))
}

fn overview_of(db: State, accounts: Members, user: User) -> OwnFarm {
  (farm_id, viewer) = (access.own_farm_id(db, user), access.as_farmer(db, user))
  identity = access.identity(db, viewer, farm_id) else panic("a farmer may see their own farm")
  OwnFarm {
    name: identity.name,
    region: identity.region,
    country: db.farms.get(farm_id)?.country else panic("farms aren't deleted"),
    story: access.story(db, viewer, farm_id) else "",
    people: access.user_ids_of(db, viewer, farm_id)
      .map(id => account.with_address(db, accounts, user, id)),
    lots: db.lots.all_with_key(it => it.farm, farm_id).to_list().map(((id, lot)) => OwnLot {
      label: access.label(db, viewer, id) else panic("a farmer may see their own labels"),
      received_on: lot.received_on,
      grams: lot.grams,
      used: lot.used,
    }),
  }
}

export mutation set_story(user: User, edit db: State, change: Edit<Story>) -> Story {
  farm_id = access.own_farm_id(db, user)
  story = change.over(access.story(db, access.as_farmer(db, user), farm_id) else "")
  db.stories.put(farm_id, Private(farm_id, story))
  story
}
