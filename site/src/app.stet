view Page() {
  <main class="flow">
    <h1>"Steering with a Delay"</h1>
  </main>
}
