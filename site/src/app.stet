view Page() {
  <main class="flow"><h1>"Water Combed From Fog"</h1></main>
}
