// The network as it stands, and as it will be.
import ../viewing
import ./map { NetworkMap }
import ./timeline { Timeline }
import ./watchlists { GoingDark, StillDark }

pub view Situation() {
  <div class="situation">
    <section
      id="network"
      class="night dark"
      class.is-forecast={viewing.hour > 0}
      aria-label="Signal map"
    >
      <NetworkMap outlook={viewing.shown} hour={viewing.hour}/>
      <Timeline/>
    </section>
    <GoingDark/>
    <StillDark/>
  </div>
}
