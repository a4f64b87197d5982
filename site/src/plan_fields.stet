// The fields for posting or editing an outing.
import editing { Draft }
import ../../share/money { currency, share_of, shillings }
import ../../share/plan { Description, Subject, Terms }
import ./layout { Field }
import ./scene { Scene }

pub view DescriptionFields(edit description: Draft<Description>) {
  <Field
    label="Title"
    placeholder="Dawn with the Marsh Pride"
    required
    value={edit @description.title}
  />
  <fieldset>
    <legend>"Picture"</legend>
    <div class="subjects">
      for subject in Subject.all key subject {
        <label>
          <Scene subject={subject} class="thumbnail"/>
          <input
            type="radio"
            class="sr-only"
            name="subject"
            value={subject.name}
            checked={edit @description.subject}
          />
          {subject.label}
        </label>
      }
    </div>
  </fieldset>
  <Field label="Meeting point" required value={edit @description.meeting_point}/>
  <div>
    <label>
      "Notes"
      <textarea
        placeholder="What you hope to find, what's included, and what to bring"
        value={edit @description.notes}
      ></textarea>
    </label>
  </div>
}

pub view TermsFields(edit terms: Draft<Terms>) {
  <div class="terms">
    <Field label="Day" type="date" required value={edit @terms.day}/>
    <TimeField terms={edit @terms}/>
    <Field label="Whole cost ({currency})" inputmode="numeric" required value={edit @terms.cost}/>
    <Field label="Window places" inputmode="numeric" required value={edit @terms.places}/>
  </div>
  if @terms.cost.value() is some(cost) and @terms.places.value() is some(places) {
    <p class="lowest-share">
      "With a full vehicle, each would pay "
      <strong>{shillings(share_of(cost, places))}</strong> "."
    </p>
  }
}

pub view TimeField(edit terms: Draft<Terms>) {
  <Field label="Leaves at (EAT)" type="time" required value={edit @terms.leaves_at}/>
}
