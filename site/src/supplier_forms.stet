// The dialogs that add a supplier and rename one.
import editing { Draft }
import router
import ../../src/suppliers { SupplierPage }
import ./layout { Field }
import ./parts { BankFields, CancelButton, FormDialog }

pub view NewSupplierDialog(on.close) {
  <FormDialog title="Add a supplier" on.close={on.close()}>
    <form
      on.submit={
        id = await Server.suppliers.add(form)
        router.push("/suppliers/{id}")
      }
    >
      <div class="pair">
        <Field label="Name" name="name" required autocomplete="off"/>
        <Field label="Number in your ledger" name="vendor_number" required autocomplete="off"/>
      </div>
      <p class="muted">
        "Check the number, since it can't be changed later. Enter the account that you pay today. From now on, only a released request can change it."
      </p>
      <BankFields/>
      <footer>
        <CancelButton on.click={on.close()}/>
        <button class="primary">"Add supplier"</button>
      </footer>
    </form>
  </FormDialog>
}

pub view RenameDialog(supplier: SupplierPage, on.close) {
  var draft = Draft.of(supplier.profile)

  <FormDialog title="Rename this supplier" on.close={on.close()}>
    <form
      edits={edit @draft}
      key={supplier.id}
      on.submit={
        await Server.suppliers.rename(supplier.id, form)
        on.close()
      }
    >
      <Field label="Name" value={edit @draft.name} required/>
      <footer>
        <CancelButton on.click={on.close()}/>
        <button class="primary">"Save"</button>
      </footer>
    </form>
  </FormDialog>
}
