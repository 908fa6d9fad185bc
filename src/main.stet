// A service that publishes font revisions with notes on their spacing, and shows each customer
// whether an update would move their text. NOTES.md lists the rules that must always hold.
import cores
import settings
import system
import server/config
import server/http
import server/members
import server/private_rows
import server/saved_state
import server/slots
import ./access
import ./account_removal
import ./accounts
import ./document_comparisons
import ./document_revisions
import ./documents
import ./drafts
import ./fonts
import ./foundry_accounts
import ./impacts
import ./join_code { JoinCode }
import ./layouts
import ./limits
import ./notes
import ./privacy
import ./release_notes
import ./releases
import ./roles
import ./sample_revisions
import ./samples
import ./sign_in
import ./specimens
import ./state { database, State }
import ./update_status
import ./update_status_proofs

// A saved sample or document can only be read for its owner, once they've signed in or in a change
// that's made for them. That takes this claim and those in access.stet.
claim never uses private_rows.read_as except [access.viewer_for, access.writer_for]

// Nor may an index look inside one, since any code can search an index.
claim never uses private_rows.Private.read_for_index

// A sample stays on its font and its revision until its owner adopts another. These two claims
// cover every route, and `sample_revisions.adopt` claims that it passes on what was asked for.
claim before State.rules(before, after, _) inside http.run_route,
  members.on_removed,
  members.add_admin_from_env_with {
    sample_revisions.moves_no_sample(before, after)
      or any sample_revisions.move_sample(_, viewer, id, number) returned _ {
        sample_revisions.moves_only(before, after, viewer.customer(), id, number)
      }
  }

claim never uses sample_revisions.move_sample except [sample_revisions.adopt]

// The same for documents, whose fonts move all together or not at all.
claim before State.rules(before, after, _) inside http.run_route,
  members.on_removed,
  members.add_admin_from_env_with {
    document_revisions.moves_no_document(before, after)
      or any document_revisions.move_document(_, viewer, id, named) returned _ {
        document_revisions.moves_only(before, after, viewer.customer(), id, named)
      }
  }

claim never uses document_revisions.move_document except [document_revisions.adopt]

// The same for releases: a new revision is the version of the draft that the foundry named. If a
// route breaks a claim of this form, the prover's message is about tasks, but look for a bug first.
claim before State.rules(before, after, _) inside http.run_route,
  members.on_removed,
  members.add_admin_from_env_with {
    releases.releases_nothing(before, after)
      or any releases.publish(_, font, id, version, _, _) returned _ {
        releases.releases_only(before, after, font, id, version)
      }
  }

claim never uses releases.publish except [releases.release]

// Each of these three claims that it compares the right spacings, in the font's own em.
claim never uses layouts.compare except [sample_revisions.compare, specimens.compare]
claim never uses document_comparisons.compare except [document_revisions.compare]

// Anyone can join, so costly work runs only while it holds a slot, or in a route that's for staff.
claim before notes.between(_, _, _) inside slots.run_when_free,
    releases.release,
    release_notes.on_draft {
  true
}

claim before layouts.compare(_, _, _, _) inside slots.run_when_free, specimens.list_comparisons {
  true
}

claim before document_comparisons.compare(_, _) inside slots.run_when_free { true }

// Working out `update` searches a layout's text, so only a read of just one may do it out of turn.
claim before update_status.for_sample(_, _) inside slots.run_when_free, samples.show { true }
claim before update_status.for_document(_, _) inside slots.run_when_free, documents.show { true }

// A turn compares just one layout, or else as much text as `impacts_on` allows.
claim never uses sample_revisions.compare except [sample_revisions.compare_with, impacts.impacts_on]

claim never uses document_revisions.compare except [
  document_revisions.compare_with,
  impacts.impacts_on,
]

// Nobody joins unless the join code has let them in, and there's no other way to get an account.
claim before members.sign_up_by_name(_, _) inside http.run_route { JoinCode.admits returned true }

claim never uses members.sign_up
claim never uses members.sign_up_and_log_in except [members.sign_up_by_name]
claim never uses members.sign_up_as_guest
claim never uses members.sign_up_with_identity
claim never uses members.add_account except [members.add_admin_from_env_with]

// `close_account` says who may remove which account, and that a foundry account is always left.
claim never uses members.remove_account except [account_removal.close_account]

// Nor can one be disabled, or lose its role, which `as_staff` allows only for a lower one.
claim never uses members.disable

claim never uses members.allowed_by_app except [
  members.add_admin_from_env_with,
  account_removal.remove,
]

fn add_routes(edit router: http.Router<Text>) {
  sign_in.add_routes(edit router)
  accounts.add_routes(edit router)
  account_removal.add_routes(edit router)
  fonts.add_routes(edit router)
  drafts.add_routes(edit router)
  releases.add_routes(edit router)
  release_notes.add_routes(edit router)
  specimens.add_routes(edit router)
  samples.add_routes(edit router)
  documents.add_routes(edit router)
  sample_revisions.add_routes(edit router)
  document_revisions.add_routes(edit router)
  impacts.add_routes(edit router)
  router.health("/healthz", () => true)
}

fn main() {
  system.private_file_modes()  // so that this machine's other users can't read what it saves
  host = settings.host("HOST") else "127.0.0.1"
  port = settings.port("PORT") else 8080
  http_config = http.Config {
    max_body: limits.max_body,
    calls_per_tenant: limits.calls_per_customer,
    staff_role: roles.designer,
    logged_params: ["font", "id"],
  }

  // Check the settings first, since opening the data may upgrade it, and that can't be undone.
  http_config.validate(host)
  code = JoinCode.from_env()
  with settings.Given = settings.give(code),
      saved_state.Store = database.open(),
      slots.Slots = slots.SlotTable.new() {
    foundry_accounts.add_from_env()
    cores.each(config.core_count(port), _ => {
      http.serve(
        host,
        port,
        http_config,
        sign_in.identify_caller,
        http.coded_errors,
        add_routes,
        store: database.upkeep(),
      )
    })
  }
}
