// Proves that what an author is sent never depends on another's name, title or note. Each proof
// calls an export in two worlds that differ only in those, and compares the replies, refusals
// included. Nothing calls this code. Add to it for each new export that takes a User.
import calls { Edit, Seen }
import server/backend { Now, Tx, User }
import server/private_rows { Private }
import ../share/plan { Plan, Request }
import ./account
import ./blanks
import ./books
import ./books { Details }
import ./history
import ./moves
import ./moves { Move }
import ./offers
import ./roles { Role }
import ./state { State, UserName }

// This doesn't call `access.is_editor`, or a slip there would change the rule along with the code.
spec fn is_author(user: User) -> Bool { user.role < Role.editor.rank() }

// Whether two states differ only inside the private rows of people other than `viewer`.
spec fn differ_in_secrets(one: State, other: State, viewer: User) -> Bool {
  State { names, loads, bookings, manuscripts, events, second_percent } = one
  identical(loads, other.loads)
    and identical(bookings, other.bookings)
    and identical(events, other.events)
    and second_percent == other.second_percent
    and (every id: Text { look_alike(names.row(id), other.names.row(id), viewer) })
    and (every id: Text {
      look_alike(manuscripts.row(id), other.manuscripts.row(id), viewer)
    })
}

spec fn look_alike<T>(one: Private<T>?, other: Private<T>?, viewer: User) -> Bool {
  one?.owner == other?.owner and (one?.owner != viewer.id or identical(one, other))
}

type Outcome<T, E> = replied(T) | refused(E)

fn outcome<T, E>(call: fn() -> T fails E) -> Outcome<T, E> {
  :replied(call() catch failure { return :refused(failure) })
}

fn agree<T, E>(one: fn() -> T fails E, other: fn() -> T fails E) -> ProofOnly<Bool> {
  (reply, other_reply) = (outcome(() => one()), outcome(() => other()))
  proof_only(identical(reply, other_reply))
}

// ## Queries

pub type Query =
  | me
  | mine
  | book(Text)
  | restore_offer(Text)
  | history(Text)
  | availability
  | offer(Request)
  | move(Text, Request)

pub fn no_query_tells(
  one: State,
  other: State,
  viewer: User,
  now: Now,
  call: Query,
) -> ProofOnly<Bool> fails nothing {
  proved require is_author(viewer) and differ_in_secrets(one, other, viewer)
  claim result

  match call {
    :me => agree(() => account.me(viewer, one), () => account.me(viewer, other))
    :mine => agree(() => books.mine(viewer, one, now), () => books.mine(viewer, other, now))
    :book(id) =>
      agree(() => books.one(viewer, one, now, id), () => books.one(viewer, other, now, id))
    :restore_offer(id) => agree(
      () => books.restore_offer(viewer, one, now, id),
      () => books.restore_offer(viewer, other, now, id),
    )
    :history(id) =>
      agree(() => history.of_book(viewer, one, id), () => history.of_book(viewer, other, id))
    :availability => agree(
      () => offers.availability(viewer, one, now),
      () => offers.availability(viewer, other, now),
    )
    :offer(request) => agree(
      () => offers.preview(viewer, one, now, request),
      () => offers.preview(viewer, other, now, request),
    )
    :move(id, request) => agree(
      () => moves.preview(viewer, one, now, id, request),
      () => moves.preview(viewer, other, now, id, request),
    )
  }
}

// ## Mutations
// Any author may be the caller, and one who isn't `viewer` may type different text in each world.
// The worlds still differ only in secrets afterward, so none is copied to where a query would show
// it.

pub type World { db: State, tx: Tx }

spec fn are_alike(one: World, other: World, caller: User, viewer: User) -> Bool {
  is_author(caller)
    and differ_in_secrets(one.db, other.db, viewer)
    and identical(one.tx, other.tx)
    and one.tx.user_id == caller.id
}

pub fn booking_tells_nothing(
  edit one: World,
  edit other: World,
  caller: User,
  viewer: User,
  seen: Seen<Plan>,
  details: Details,
  other_details: Details,
) -> ProofOnly<Bool> fails nothing {
  proved require are_alike(one, other, caller, viewer)
  proved require caller.id != viewer.id or identical(details, other_details)
  proved require blanks.is_visible(details.title) == blanks.is_visible(other_details.title)
  claim result
  claim differ_in_secrets(one.db, other.db, viewer)

  agree(
    () => offers.book(caller, edit one.db, edit one.tx, seen, details),
    () => offers.book(caller, edit other.db, edit other.tx, seen, other_details),
  )
}

pub fn moving_tells_nothing(
  edit one: World,
  edit other: World,
  caller: User,
  viewer: User,
  id: Text,
  seen: Seen<Move>,
) -> ProofOnly<Bool> fails nothing {
  proved require are_alike(one, other, caller, viewer)
  claim result
  claim differ_in_secrets(one.db, other.db, viewer)

  agree(
    () => moves.accept(caller, edit one.db, edit one.tx, id, seen),
    () => moves.accept(caller, edit other.db, edit other.tx, id, seen),
  )
}

pub fn canceling_tells_nothing(
  edit one: World,
  edit other: World,
  caller: User,
  viewer: User,
  id: Text,
  seen: Seen<Plan>,
) -> ProofOnly<Bool> fails nothing {
  proved require are_alike(one, other, caller, viewer)
  claim result
  claim differ_in_secrets(one.db, other.db, viewer)

  agree(
    () => books.cancel(caller, edit one.db, edit one.tx, id, seen),
    () => books.cancel(caller, edit other.db, edit other.tx, id, seen),
  )
}

pub fn restoring_tells_nothing(
  edit one: World,
  edit other: World,
  caller: User,
  viewer: User,
  id: Text,
  seen: Seen<Plan>,
) -> ProofOnly<Bool> fails nothing {
  proved require are_alike(one, other, caller, viewer)
  claim result
  claim differ_in_secrets(one.db, other.db, viewer)

  agree(
    () => books.restore(caller, edit one.db, edit one.tx, id, seen),
    () => books.restore(caller, edit other.db, edit other.tx, id, seen),
  )
}

pub fn renaming_a_book_tells_nothing(
  edit one: World,
  edit other: World,
  caller: User,
  viewer: User,
  id: Text,
  change: Edit<Details>,
  other_change: Edit<Details>,
) -> ProofOnly<Bool> fails nothing {
  proved require are_alike(one, other, caller, viewer)
  proved require caller.id != viewer.id or identical(change, other_change)
  claim result or caller.id != viewer.id
  claim differ_in_secrets(one.db, other.db, viewer)

  agree(
    () => books.rename(caller, edit one.db, edit one.tx, id, change),
    () => books.rename(caller, edit other.db, edit other.tx, id, other_change),
  )
}

pub fn renaming_oneself_tells_nothing(
  edit one: World,
  edit other: World,
  caller: User,
  viewer: User,
  change: Edit<UserName>,
  other_change: Edit<UserName>,
) -> ProofOnly<Bool> fails nothing {
  proved require are_alike(one, other, caller, viewer)
  proved require caller.id != viewer.id or identical(change, other_change)
  claim result or caller.id != viewer.id
  claim differ_in_secrets(one.db, other.db, viewer)

  agree(
    () => account.rename(caller, edit one.db, change),
    () => account.rename(caller, edit other.db, other_change),
  )
}
