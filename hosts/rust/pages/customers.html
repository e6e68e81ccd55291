<!doctype html>
<html>
  <body>
    <table>
      <tbody>
        <tr>
          <td>Ann Lee</td>
          <td>Editor</td>
          <td><button class="del">Delete</button></td>
        </tr>
        <tr>
          <td>Bob Fitzgerald</td>
          <td>Admin</td>
          <td><button class="del" data-chosen>Delete</button></td>
        </tr>
      </tbody>
    </table>
  </body>
</html>
