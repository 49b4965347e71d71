// The network as it stands.
import ../state
import ./map { NetworkMap }

pub view Situation() {
  <div class="situation">
    <section class="night dark" aria-label="Network">
      <NetworkMap outlook={state.present} hour={0}/>
    </section>
  </div>
}
