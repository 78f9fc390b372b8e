import widgets/dialog
import widgets/shortcuts
import widgets/tabs
import widgets/toasts
import widgets/tooltips
import ./rules/drawing { Drawing }
import ./state/approval
import ./state/commands
import ./state/screens
import ./views/approval_dialog { ApprovalDialog }
import ./views/cutting_screen { CuttingScreen }
import ./views/header { Header }
import ./views/layout_screen { LayoutScreen }
import ./views/printing_screen { PrintingScreen }
import ./views/printout { Printout }

// Only `Drawing.approve` alters an outline, and it's only given the very proposal that was
// approved.
claim before Drawing.approve(_, proposal) { approval.ask_artist returned some(proposal) }

view Page() {
  var listener = shortcuts.Listener()

  <div
    class="app"
    on.keydown={
      if @listener.press(event, commands.available()) is some(action) { commands.run(action) }
    }
  >
    <Header/>
    <main>
      <tabs.Panel id="screens" class="screen">
        match screens.screen {
          :layout => <LayoutScreen/>
          :cutting => <CuttingScreen/>
          :printing => <PrintingScreen/>
        }
      </tabs.Panel>
    </main>
    <ApprovalDialog/>
    <dialog.ConfirmDialog/>
    <toasts.ToastList/>
    <tooltips.Tooltips/>
    if screens.screen == :cutting { <Printout/> }
  </div>
}
