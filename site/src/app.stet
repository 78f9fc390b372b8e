import widgets/toasts
import widgets/tooltips
import ./rules/drawing { Drawing }
import ./state/approval
import ./views/approval_dialog { ApprovalDialog }
import ./views/header { Header }
import ./views/layout_screen { LayoutScreen }

// Nothing on the page changes an outline, except to the very one that the artist has approved.
claim before Drawing.approve(_, proposal) { approval.ask_artist returned some(proposal) }

view Page() {
  <div class="app">
    <Header/>
    <main><LayoutScreen/></main>
    <ApprovalDialog/>
    <toasts.ToastList/>
    <tooltips.Tooltips/>
  </div>
}
