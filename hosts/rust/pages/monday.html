<!doctype html>
<html>
  <body>
    <form class="search css-9d2k1x" role="search">
      <input name="q">
      <button type="submit" class="primary css-1x9fq2">Search</button>
    </form>
    <main>
      <form id="checkout" action="/pay">
        <input name="card">
        <div class="actions css-77hq0p">
          <button type="reset" class="css-4fz81c">Clear</button>
          <button type="submit" id="btn-48213" class="primary css-1x9fq2" data-chosen>Pay</button>
        </div>
      </form>
    </main>
  </body>
</html>
