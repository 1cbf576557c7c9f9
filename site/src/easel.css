.crayon { width: 2.6rem; padding: 0; border-radius: 50% }
