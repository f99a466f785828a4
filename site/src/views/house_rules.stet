// The rules that cover the whole school.
import icons { Icon }
import widgets/toasts
import ../rules/limits
import ../rules/school { Band, Bands, School }
import ../state/plan
import ../words/phrases { month_and_year }
import ./controls { month_choices }
import ./fields { ListField, NameField, NumberField }

pub view HouseRules(school: School) {
  <Ratios bands={school.bands}/>
  <section>
    <h3>"Chains"</h3>
    <label>
      "Most moves in one suggestion"
      <NumberField
        limits={limits.chain_length}
        value={school.longest_chain}
        on.change={plan.change(
          School { ..school, longest_chain: value },
          "the change to the longest chain",
        )}
      />
    </label>
    <p class="hint">
      "A suggestion may bring a move forward or hold it back. It never changes a promise, a start, a leaving date or a month that has begun."
    </p>
  </section>
  <section>
    <h3>"Looking ahead"</h3>
    <label>
      "Months to look ahead"
      <NumberField
        limits={limits.look_ahead}
        value={school.look_ahead}
        on.change={plan.change(
          School { ..school, look_ahead: value },
          "the change to the months to look ahead",
        )}
      />
    </label>
    <p class="hint">
      "Trouble that’s already in these months holds up nothing, but no offer or suggestion may add a child to it."
    </p>
  </section>
  <section>
    <h3>"The school"</h3>
    <NameField
      label="School’s name"
      name={school.name}
      on.rename={plan.change(School { ..school, name: value }, "renaming the school")}
    />
    <label>
      "The year begins"
      <ListField
        saved={school.first_month}
        on.pick={
          if value is some(first_month) {
            plan.change(School { ..school, first_month }, "the change of year")
          }
        }
      >
        for month in month_choices(plan.this_month - 11, plan.this_month + 25, school.first_month) {
          <option value="{month}">{month_and_year(month)}</option>
        }
      </ListField>
    </label>
    <p class="hint">"Everyone keeps their dates, so you can move this on to look further ahead."</p>
  </section>
}

view Ratios(bands: Bands) {
  live last = bands[bands.size - 1]

  <section>
    <h3>"Ratios"</h3>
    <p class="hint">
      "The youngest child present sets the whole room’s ratio. The sample’s numbers are made up, so use those in your own license."
    </p>
    <div class="bands">
      <span>"From age, in months"</span>
      <span class="ratio">"Children per teacher"</span>
      for at, band in bands key at { <BandFields band={band} at={at}/> }
    </div>
    <div class="choices">
      <button
        disabled={@last.from_age + 12 > limits.age.most}
        on.click={save(bands + [Band { ..@last, from_age: @last.from_age + 12 }])}
      >
        "Add an age band"
      </button>
    </div>
  </section>
}

view BandFields(band: Band, at: Size) {
  fn set_band(changed: Band?) {
    var bands: List<Band> = copy plan.school.bands
    if changed is some(kept) { bands[at] = kept } else { bands.remove(at) }
    save(bands)
  }

  <NumberField
    limits={limits.age}
    aria-label="Band {at + 1}’s first age"
    disabled={at == 0}
    value={band.from_age}
    on.change={set_band(Band { ..band, from_age: value })}
  />
  <NumberField
    limits={limits.ratio}
    aria-label="Band {at + 1}’s children per teacher"
    value={band.ratio}
    on.change={set_band(Band { ..band, ratio: value })}
  />

  // The key tells this button from the next band's, so that a double click doesn't press both.
  <button
    key={band.from_age}
    class="ghost icon"
    aria-label="Remove band {at + 1}"
    disabled={at == 0}
    on.click={set_band(none)}
  >
    <Icon name={icons.x}/>
  </button>
}

fn save(changed: List<Band>) {
  bands = Bands.of(changed)
    else return toasts.show("Each band has to be older than the one above it, and no stricter.")

  plan.change(School { ..plan.school, bands }, "the change to the ratios")
}
