import ./picture { Backdrop }

view Page() {
  <main class="dark">
    <div class="poster"><Backdrop light={:dawn}/></div>
  </main>
}
