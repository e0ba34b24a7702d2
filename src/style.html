<style>
  body { font: 1rem/1.5 system-ui, sans-serif; max-width: 42rem; margin: 2rem auto; padding: 0 1rem; }
  fieldset { margin: 1rem 0; border: 1px solid #999; border-radius: 4px; }
  fieldset p { margin: 0 0 0.5rem; }
  legend { font-weight: bold; }
  label { margin-right: 1.5rem; }
  button { font: inherit; padding: 0.4rem 1.2rem; }
</style>
