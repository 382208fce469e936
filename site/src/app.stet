view Page() {
  <main class="flow"><h1>"The Salt Dress"</h1></main>
}
