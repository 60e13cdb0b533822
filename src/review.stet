// One request, with all that someone needs in order to confirm it or decide on it.
import server/backend { User }
import ../share/cases { Case }
import ./access
import ./account
import ./bank_accounts { ShownAccount }
import ./decisions
import ./details { Arrival, Profile }
import ./directory { ShownContact }
import ./holds { SharedAccount }
import ./recalls { Recall }
import ./register { Request, Stamp }
import ./state { State }
import ./steps
import ./verdicts { Verdict }

pub data Signature { by: Text, at: Moment }

pub data Progress {
  entered: Signature,
  confirmed: Signature?,
  confirming_contact: Int?,
  released: Signature?,
  reopened_by: Int?,
}

// What this user may do now. `obstacle` is why they can't take a step that their role allows.
pub data Options {
  may_call: Bool = false,
  may_record_denial: Bool = false,
  may_release: Bool = false,
  verdicts: List<Verdict> = [],
  obstacle: Text? = none,
}

pub data Review {
  case: Case,
  supplier_id: Text,
  supplier: Profile,
  is_on_hold: Bool,
  change_in_force: Int?,
  old_account: ShownAccount,
  new_account: ShownAccount,
  arrival: Arrival,
  progress: Progress,
  shared_account: SharedAccount?,
  contacts: List<ShownContact>,
  options: Options,
  recall: Recall?,  // This isn't in `case`, so that a change to it never refuses a verdict.
}

export query of_request(user: User, db: State, number: Int) -> Review {
  supplier = access.supplier_of(db, user, number)
  request = supplier.register.requests[number]
  Review {
    case: decisions.case_of(db, user, supplier, number, for_fraud: true),
    supplier_id: supplier.id,
    supplier: supplier.profile,
    is_on_hold: supplier.register.is_on_hold(),
    change_in_force: supplier.register.change_in_force(),
    old_account: bank_accounts.shown(db, user, supplier.account_before(number)),
    new_account: bank_accounts.shown(db, user, request.account),
    arrival: request.arrival,
    progress: progress_of(db, request),
    shared_account: holds.shared_account(db, user, supplier.register, number),
    contacts: directory.shown_contacts(db, user, supplier, number),
    options: options_for(user, request),
    recall: recalls.of_account(db, user, request.account.number_id),
  }
}

fn progress_of(db: State, request: Request) -> Progress {
  call = request.status.confirmation()
  Progress {
    entered: signature(db, request.entered),
    confirmed: call.map(it => signature(db, it.made)),
    confirming_contact: call?.contact,
    released: if request.status is :released(_, stamp) { signature(db, stamp) } else { none },
    reopened_by: if request.status is :reopened(cause) { cause } else { none },
  }
}

pub fn signature(db: State, stamp: Stamp) -> Signature {
  Signature { by: account.name_of(db, stamp.by), at: stamp.at }
}

pub fn options_for(user: User, request: Request) -> Options {
  var options = Options {}, obstacle: steps.Refusal? = none
  if access.allowed(user).has(:call) {
    refusal = steps.call_refusal(request, user.id, :confirmed)
    options.may_call = refusal is none
    options.may_record_denial = steps.call_refusal(request, user.id, :denied) is none
    if request.status.needs_call() { obstacle = refusal }
  }

  if access.allowed(user).has(:decide) {
    refusal = steps.release_refusal(request, user.id)
    options.may_release = refusal is none
    options.verdicts =
      Verdict.all.filter(verdict => verdicts.refusal(verdict, request.status) is none)
    if request.status is :confirmed(_) { obstacle = refusal }
  }

  Options { ..options, obstacle: obstacle.map(it => Text(it.message)) }
}
