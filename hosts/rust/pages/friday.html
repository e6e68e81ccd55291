<!doctype html>
<!-- After a deploy: new generated names, a wrapper, a coupon form, and the buttons swapped. -->
<html>
  <body>
    <form class="search css-0pw3ne" role="search">
      <input name="q">
      <button type="submit" class="primary css-8bb2ty">Search</button>
    </form>
    <main>
      <form id="coupon">
        <button type="submit" class="css-m41c7z">Apply</button>
      </form>
      <div class="css-5r6y0u">
        <form id="checkout" action="/pay">
          <input name="card">
          <div class="actions css-e3j9aa">
            <button type="submit" id="btn-90377" class="primary css-8bb2ty" data-chosen>Pay</button>
            <button type="reset" class="css-m41c7z">Clear</button>
          </div>
        </form>
      </div>
    </main>
  </body>
</html>
