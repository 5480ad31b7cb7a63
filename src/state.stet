// What the server saves, and the rules that it follows. Rows are held in memory, and each change is
// synced to a log on disk before the reply is sent.
import server/members
import server/private_rows { Private }
import server/saved_state
import server/store
import ../share/cave { Place }
import ../share/contact { Contact }
import ../share/entry { Entry }
import ../share/party { Party }
import ./roles
import ./roles { Role }
import ./rules
import ./safety

// A form shows the message that follows each `where`.
pub type UserName = Text
  where not it.is_blank() and it.char_count() <= 100, "Enter a name of up to 100 characters."

pub data SavedContact { contact: Contact }

pub type State {
  // By user id. Show these to others, and not email addresses.
  pub names: store.Table<Text, UserName> = store.Table(),
  pub places: store.Table<Text, Place> = store.Table(),  // by id

  // By id. It has only the parties that are waiting or underground, so it stays small.
  pub parties: store.Table<Text, Party, store.InMemory, PartyIndexes> = store.Table(),
  pub logbook: store.Table<Text, Entry> = store.Table(),  // by id, so the oldest is first
  pub contacts: store.Table<Text, Private<SavedContact>> = store.Table(),  // by user id
}

pub State is store.Tables

pub data PartyIndexes { waiting: store.Index<Text> }  // by the leader's id

pub PartyIndexes is store.Indexes<Text, Party> {
  fn add_keys(edit self, _id: Text, party: Party) {
    if party.went_in is none { @waiting.add(party.leader_id) }
  }
}

pub const database = saved_state.Database<State>.new()

// Users sign in with an email address that they've shown is theirs. Their session is in a cookie.
pub const store_options: saved_state.Options = saved_state.Options {
  members: members.Options {
    token_transport: :cookie,
    names: :confirmed_emails,
    // So that an admin who leaves can be removed by another. Any admin can then demote or disable
    // the rest.
    top_role: Role.admin.rank(),
  },
}

pub State is saved_state.Stored {
  keeps_members = true
  keeps_jobs = true
  staff_role = Role.controller.rank()  // The lowest rank for an export that takes `Staff`.

  // These run after every change, whichever mutation made it. If one is broken, nothing is saved.
  fn rules(before: State, after: State, edit tx: saved_state.Tx) {
    // A new table won't compile until it's listed here, so that it isn't left without rules.
    State { names: _, places: _, parties: _, logbook: _, contacts: _ } = after

    keep_rope_rules(before, after, edit tx)
    keep_news_rules(before, after, edit tx)
    keep_party_rules(before, after, edit tx)
    keep_cave_rules(before, after, edit tx)
    keep_people_and_record_rules(before, after, edit tx)

    if not tx.skips_proof {
      // Whatever the rules above allow, no mutation turns a safe board into an unsafe one.
      proved require if safety.is_safe(before) { safety.is_safe(after) }

      // None silences an alarm while the danger lasts, whatever it writes in the logbook.
      proved require safety.nobody_is_forgotten(before, after)

      // Nor does any put a route or a way out of step with the survey, or move a place.
      proved require if safety.is_mapped(before) { safety.is_mapped(after) }
      proved require safety.no_place_moves(before, after)
    }
  }

  // These run after every change too, and a new release tests them on all the rows that it finds.
  fn invariants(before: State, after: State, edit checks: saved_state.Checks) {
    checks.guard_rule(
      "nobody underground depends on a rope that another party may remove",
      rules.nobody_depends_on_a_leaving_rope(after),
    )

    kept_ways = checks.keeps_rule(
      "a party's route is the way to its destinations",
      rules.parties_follow_the_survey(before, after),
    )
    proved require kept_ways

    checks.guard_rule(
      "a place's route follows on from its parent's",
      rules.routes_follow_on(before, after),
    )
  }
}

// ## The rules, in the groups that rules.stet and README.md have

fn keep_rope_rules(before: State, after: State, edit tx: saved_state.Tx) {
  kept_approvals = tx.keeps_rule(
    "no removal is approved with another party beyond the rope",
    rules.no_approval_strands_anyone(before, after),
  )
  proved require kept_approvals

  kept_sign_ins = tx.keeps_rule(
    "no party is signed in past a rope that another may remove",
    rules.nobody_passes_an_approved_rope(before, after),
  )
  proved require kept_sign_ins

  kept_one_remover = tx.keeps_rule(
    "a rope is approved for one party at a time",
    rules.one_approval_for_each_rope(before, after),
  )
  proved require kept_one_remover

  kept_rigging = tx.keeps_rule(
    "no party is signed in past a bare drop that it won't rig",
    rules.nobody_passes_a_bare_drop(before, after),
  )
  proved require kept_rigging

  kept_by_hand = tx.keeps_rule(
    "a rope is approved by hand, unless it's a party's own at its sign-in",
    rules.only_own_ropes_come_with_a_sign_in(before, after),
  )
  proved require kept_by_hand
}

fn keep_news_rules(before: State, after: State, edit tx: saved_state.Tx) {
  kept_alarms = tx.keeps_rule(
    "a cut-off alarm follows the news of its rope, and nothing else",
    rules.alarms_follow_the_news(before, after),
  )
  proved require kept_alarms

  kept_ropes = tx.keeps_rule(
    "a rope only comes or goes by a report or a marking out",
    rules.ropes_follow_the_news(before, after),
  )
  proved require kept_ropes
}

fn keep_party_rules(before: State, after: State, edit tx: saved_state.Tx) {
  kept_plans = tx.keeps_rule(
    "only its leader writes a party's plan",
    rules.plans_are_by(before, after, tx.user_id),
  )
  proved require kept_plans

  kept_limit = tx.keeps_rule(
    "no plan is added that gives its leader more than 10 waiting",
    rules.waiting_plans_are_limited(before, after),
  )
  proved require kept_limit

  kept_decisions = tx.keeps_rule(
    "only a controller approves a removal, signs a party in or marks it out",
    roles.is_controller(tx.role) or rules.nothing_is_decided(before, after),
  )
  proved require kept_decisions

  kept_underground = tx.keeps_rule(
    "a party's plan and approvals stand while it's underground",
    rules.underground_plans_stand(before, after),
  )
  proved require kept_underground

  kept_leavers = tx.keeps_rule(
    "a party underground stays on the board until it's marked out",
    rules.leavers_are_marked_out(before, after),
  )
  proved require kept_leavers
}

fn keep_cave_rules(before: State, after: State, edit tx: saved_state.Tx) {
  kept_survey = tx.keeps_rule(
    "only a controller changes the survey",
    roles.is_controller(tx.role) or after.places.all_changes(before.places, (_, _, _) => false),
  )
  proved require kept_survey

  kept_ways = tx.keeps_rule(
    "the way to a party's destinations doesn't change",
    rules.ways_in_use_are_fixed(before, after),
  )
  proved require kept_ways

  kept_way_names = tx.keeps_rule(
    "the places and drops on a party's way keep their names",
    rules.names_in_use_are_fixed(before, after),
  )
  proved require kept_way_names

  kept_renames = tx.keeps_rule(
    "a new name for a place or a drop is logged",
    rules.renames_are_logged(before, after),
  )
  proved require kept_renames
}

fn keep_people_and_record_rules(before: State, after: State, edit tx: saved_state.Tx) {
  only_own_name = after.names.all_changes(before.names, (id, _, _) => id == tx.user_id)
  tx.guard_rule(
    "only a controller sets someone else's name",
    only_own_name or roles.is_controller(tx.role),
  )

  kept_own_names = tx.keeps_rule(
    "nobody is given a name that another account has",
    rules.no_name_is_borrowed(before, after),
  )
  proved require kept_own_names

  kept_plain_names = tx.keeps_rule(
    "no new name has a line break or turns text round",
    rules.new_account_names_are_plain(before, after)
      and rules.new_survey_names_are_plain(before, after)
      and rules.new_party_names_are_plain(before, after),
  )
  proved require kept_plain_names

  kept_logbook = tx.keeps_rule(
    "the logbook is never rewritten",
    after.logbook.all_old_rows(before.logbook, _ => false),
  )
  proved require kept_logbook

  kept_contacts = tx.keeps_rule(
    "only its owner changes an emergency contact",
    after.contacts.all_changes(before.contacts, (owner_id, _, _) => owner_id == tx.user_id),
  )
  proved require kept_contacts
}
