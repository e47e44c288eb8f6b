// A study's sessions and gaps, and what the gaps come to when they're combined.
import ../../src/account
import ../../src/protocols
import ../../src/studies
import ./combined_gaps { CombinedGaps }
import ./gap_list { GapList }
import ./session_list { SessionList }
import ./study_frame { StudyFrame }

view ProtocolScreen(id: Text) at "/studies/{id}/protocol" in StudyFrame {
  live study = await Server.studies.get(id)
  live combined = await Server.protocols.combined(id)
  live me = await Server.account.me()

  <div class="sidebar-columns">
    <SessionList study={@study} may_change={@me.is_lead}/>
    <GapList study={@study} combined={@combined} may_change={@me.is_lead}/>
  </div>
  <CombinedGaps sessions={@study.protocol.sessions} combined={@combined}/>
}
