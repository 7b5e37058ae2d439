// What surrounds every screen.
import widgets/dialog
import widgets/toasts

pub view Frame(children: view()) {
  children()
  <dialog.ConfirmDialog/>
  <toasts.ToastList/>
}

pub view TopBar(children: view()) {
  <header class="top-bar">
    <a class="name" href="/"><img src="/icon.svg" alt=""/>"Hold the Line"</a>
    children()
  </header>
}

pub view NotFound() {
  <title>"Not found · Hold the Line"</title>
  <TopBar/>
  <main>
    <section class="panel">
      <h1>"There’s no appointment here"</h1>
      <p>"It may have been erased, or made in another browser."</p>
      <p><a href="/">"See all appointments"</a></p>
    </section>
  </main>
}
