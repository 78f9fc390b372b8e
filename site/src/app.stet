import json
import widgets/dialog
import widgets/shortcuts
import widgets/tabs
import widgets/toasts
import widgets/tooltips
import ./rules/drawing { Drawing }
import ./rules/question { Question }
import ./sample
import ./state/approval
import ./state/backdrop
import ./state/commands
import ./state/offering
import ./state/screens
import ./state/studio
import ./state/unreadable
import ./views/approval_dialog { ApprovalDialog }
import ./views/cutting_screen { CuttingScreen }
import ./views/header { Header }
import ./views/layout_screen { LayoutScreen }
import ./views/offer_dialog { OfferDialog }
import ./views/printing_screen { PrintingScreen }
import ./views/printout { Printout }
import ./views/unreadable_notice { UnreadableNotices }

// Only `Drawing.approve` makes a new outline, and it's only given the very proposal that was
// approved. Only the artist's dialog can say that one was.
claim before Drawing.approve(_, proposal) { approval.ask_artist returned some(proposal) }
claim never uses Question.approve except [ApprovalDialog]

// There's no way round that. `change`, `alter` and `carry_out` have claims of their own, and a
// drawing that's opened in place of this one is blank, or the sample, or just as it was read from a
// file.
claim never uses studio.replace except [studio.change, studio.alter, studio.carry_out, studio.open]

claim before studio.open(next) {
  next.shapes.is_empty()
    or sample.loon_at_sunrise returned next
    or json.decode_strict<Drawing> returned next
}

// Whatever saves a drawing, even Undo, has to show `studio.save` an approval for any outline that's
// different, and that too has to come from the artist.
claim before studio.save(_, approved) { approved is none or approval.ask_artist returned approved }
claim never uses studio.save except [studio.replace, studio.undo_or_redo]

// An offer is only carried out when it's accepted, and only its own dialog can accept it.
claim never uses studio.carry_out except [offering.accept]
claim never uses offering.accept except [OfferDialog]

claim never uses Storage.set except [
  studio.save,
  backdrop.place,
  unreadable.dismiss,
  Storage.set_file,
]

view Page() {
  var listener = shortcuts.Listener()

  <div
    class="app"
    on.keydown={
      if @listener.press(event, commands.available()) is some(action) { commands.run(action) }
    }
  >
    <Header/>
    <UnreadableNotices/>
    <main>
      <tabs.Panel id="screens" class="screen">
        match screens.screen {
          :layout => <LayoutScreen/>
          :cutting => <CuttingScreen/>
          :printing => <PrintingScreen/>
        }
      </tabs.Panel>
    </main>
    <ApprovalDialog/>
    <OfferDialog/>
    <dialog.ConfirmDialog/>
    <toasts.ToastList/>
    <tooltips.Tooltips/>
    if screens.screen == :cutting { <Printout/> }
  </div>
}
