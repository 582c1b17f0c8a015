// Puts together the sign, the figures, the advice and the dock, which lie over the picture.
import widgets/toasts
import widgets/tooltips
import ./dock { Dock }
import ./figures { Figures }
import ./help { Help }
import ./keys { KeyList }
import ./report { Report }

pub view Controls(report: Report) {
  <h1 class="sign">"Spin a Sugar Cloud"</h1>
  <div class="controls">
    <Figures tally={report.tally}/>
    <p class="advice" role="status">{report.advice.text}</p>
    <Dock report={report}/>
  </div>
  if help.is_up { <Help><KeyList/></Help> }
  <toasts.ToastList/>
  <tooltips.Tooltips/>
}
