// The buttons that log a treat, and the list of those that have been given.
import icons { Icon }
import time { Date }
import widgets/toasts
import ../../share/plans { TreatKind }
import ../../share/scoops
import ../../src/diary { ShownDay }
import ../../src/treats { Logged }
import ./treat_form { TreatForm }
import ./wording { byline }

pub view TreatButtons(pet_id: Text, kinds: List<TreatKind>) {
  var is_asking = false

  <h3>
    "Log a treat"
    if Server.treats.log.pending_for(pet_id) is not none {
      " " <small class="muted">"Saving…"</small>
    }
  </h3>
  <div class="row">
    for kind in kinds {
      <button class="treat" aria-label="Log {kind.name}" on.click={log_treat(pet_id, kind)}>
        <Icon name={icons.plus}/>{kind.name} <span class="muted">{scoops.figure(kind.worth)}</span>
      </button>
    }
    <button class="treat" on.click={@is_asking = true}>
      <Icon name={icons.plus}/>"Something else"
    </button>
  </div>
  if @is_asking {
    <TreatForm pet_id={pet_id} kinds={kinds} date={none} on.close={@is_asking = false}/>
  }
}

pub view LateTreatButton(pet_id: Text, kinds: List<TreatKind>, date: Date) {
  var asking_for: Date? = none  // The form keeps its date over midnight.

  <div class="row">
    <button class="treat" on.click={@asking_for = date}>
      <Icon name={icons.plus}/>"Log a treat for yesterday"
    </button>
  </div>
  if @asking_for is not none {
    <TreatForm pet_id={pet_id} kinds={kinds} date={@asking_for} on.close={@asking_for = none}/>
  }
}

// A button that awaited its own save would drop any press until the reply came.
action log_treat(pet_id: Text, kind: TreatKind) {
  queue if running

  logged = await Server.treats.log(pet_id, kind.id) catch error {
    // This stays until it's dismissed, where the page's own notice would go at the next press.
    fate = if error.kind is :uncertain { "may not have been" } else { "wasn't" }
    toasts.show("{kind.name} {fate} logged. {error.message}", kind: :error, duration: 0s)
    return
  }

  offer_undo(kind.name, logged)
}

action offer_undo(name: Text, logged: Logged) {
  restart if running

  if await toasts.show_with_button("{name} logged", "Undo", kind: :success) {
    await Server.treats.take_back(logged)
  }
}

pub view TreatList(pet_id: Text, day: ShownDay) {
  if day.treats.is_empty() { return }
  <ul class="list treats" aria-label="Treats">
    for treat in day.treats {
      <li>
        <span class="mark"><Icon name={icons.bone}/></span>
        <div><span>{treat.name}</span><small>"From {byline(treat.given)}"</small></div>
        if treat.may_take_back {
          <button
            class="ghost icon small"
            aria-label="Undo {treat.name} from {byline(treat.given)}"
            title="Undo"
            on.click={await Server.treats.take_back(Logged {
              pet_id,
              date: day.date,
              id: treat.id,
            })}
          >
            <Icon name={icons.undo_2}/>
          </button>
        }
        <span class="amount">{scoops.text(treat.worth)}</span>
      </li>
    }
  </ul>
}
