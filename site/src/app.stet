import widgets/toasts
import widgets/tooltips
import ./views/header { Header }
import ./views/layout_screen { LayoutScreen }

view Page() {
  <div class="app">
    <Header/>
    <main><LayoutScreen/></main>
    <toasts.ToastList/>
    <tooltips.Tooltips/>
  </div>
}
