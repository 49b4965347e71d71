// The four parts of a site's form.
import icons { Icon }
import text_search
import widgets/combobox { MultiSelect, Option }
import ../rules/site_form { SiteForm }
import ../rules/sites { Link, Site, SiteId, Stage, Village, VillageId }
import ../state
import ../words

pub view BasicFields(edit site: Site) {
  live sent = copy state.sent.first_where(sent => sent.job == :repair(@site.id))
  live is_updated = @sent?.team.errand?.update is not none

  <section>
    <div class="side-by-side">
      <label>"Site name" <input required autofocus value={edit @site.name}/></label>
      <label>
        "Stage"
        <select value={edit @site.stage}>
          for stage in Stage.all { <option value={stage.name}>{stage.label}</option> }
        </select>
      </label>
    </div>
    if @site.stage != :repaired {
      <div class="side-by-side">
        <label>
          if @sent is none {
            "Hours of repair left"
          } else if @is_updated {
            "Hours of repair"
          } else {
            "Hours of repair, from sending"
          }
          <input required inputmode="numeric" value={edit @site.repair_hours}/>
        </label>
        if @sent is some(out) {
          <p class="hint">
            if @is_updated {
              "{out.team.name}'s time was updated, so these hours don't move it."
            } else {
              "{out.team.name} was sent {words.span(state.now - out.sent_at)} ago."
            }
          </p>
        } else {
          <label>"Crew" <input value={edit @site.crew}/></label>
        }
      </div>
    }
    <label>"Notes" <input value={edit @site.notes}/></label>
  </section>
}

pub view PowerFields(edit form: SiteForm) {
  <section>
    <label>
      "Power"
      <select value={edit @form.source}>
        <option value="grid">"The grid is working"</option>
        <option value="generator">"It depends on a generator"</option>
      </select>
    </label>
    if @form.source == :generator {
      <div class="side-by-side">
        <label>
          "Fuel left (hours)" <input required inputmode="decimal" value={edit @form.fuel_hours}/>
        </label>
        <label>
          "Full tank (hours)" <input required inputmode="numeric" value={edit @form.tank_hours}/>
        </label>
        <label>
          "Fuel trip (hours)" <input required inputmode="numeric" value={edit @form.trip_hours}/>
        </label>
      </div>
      <p class="hint">
        "Fuel counts down while the site is repaired. For no power at all, enter 0."
      </p>
    }
  </section>
}

pub view LinkFields(edit site: Site) {
  var search = ""

  live others = state.board.sites.filter(
    other => other.id != @site.id and text_search.contains(other.name, @search)
  )

  fn choose(options: [Option]) {
    @site.links = options.filter_map(option => {
      source = SiteId(try option.value.to_int())
      @site.links.first_where(link => link.source == source) else Link { source }
    })
  }

  <section>
    <label for="sources">"Gets signal from"</label>
    <MultiSelect
      id="sources"
      placeholder="Choose upstream sites"
      no_options="No site matches"
      chosen={@site.links.map(link => site_option(link.source))}
      options={@others.map(other => site_option(other.id))}
      on.search={@search = value}
      on.change={choose(value)}
    />
    for at, link in @site.links { <LinkState link={edit @site.links[at]}/> }
    <label>
      <input type="checkbox" checked={edit @site.is_gateway}/>
      "It has its own working line to the main network"
    </label>
  </section>
}

view LinkState(edit link: Link) {
  live source = words.site_name(state.board, @link.source)

  <div class="link-state">
    <label>
      <input type="checkbox" checked={edit @link.is_cut}/>"The link from {@source} is broken"
    </label>
    if @link.is_cut {
      <input
        class="short"
        required
        inputmode="numeric"
        aria-label="Hours to fix the link from {@source}"
        value={edit @link.repair_hours}
      />
      <span class="hint">"h to fix"</span>
    }
  </div>
}

pub view VillageFields(edit villages: List<VillageId>, on.new_village) {
  var search = ""

  live chosen: List<Village> = @villages.filter_map(id => copy state.board.village(id))
  live found = state.board.villages.filter(village => text_search.contains(village.name, @search))

  <section>
    <label for="served">"Villages served"</label>
    <MultiSelect
      id="served"
      placeholder="Choose villages"
      no_options="No village matches"
      chosen={@chosen.map(village_option)}
      options={@found.map(village_option)}
      on.search={@search = value}
      on.change={@villages = value.filter_map(option => VillageId(try option.value.to_int()))}
    />
    <div class="total">
      <p class="hint">"{words.people(@chosen.sum(village => village.people))} in all"</p>
      <button type="button" class="small" on.click={on.new_village()}>
        <Icon name={icons.plus}/>"New village"
      </button>
    </div>
  </section>
}

fn site_option(id: SiteId) -> Option {
  Option { value: "{Int(id)}", label: words.site_name(state.board, id) }
}

fn village_option(village: Village) -> Option {
  Option { value: "{Int(village.id)}", label: "{village.name} ({village.people.with_commas()})" }
}
